// The invitations, and the threads that show where they're going.
import ../rules/ballroom { Slot, owner_of }
import ../rules/game { Game }
import ../rules/gate { Chute, Invitation, chute_count }
import ../rules/routes { route }
import ../rules/timetable { progress }
import ../state/following { ThreadEnd }
import ./layout { chute_x, landing_y, thread_path, waiting_y }
import ./tumble { pose_on }

// A thread follows the preview, and is dashed if that isn't its route in the game yet.
pub view Threads(game: Game, preview: Game, followed: Invitation?) {
  for invitation in game.deal {
    shown = route(preview, invitation)
    <g class.dimmed={followed is not none and followed != invitation}>
      <Thread
        invitation={invitation}
        chutes={shown}
        is_rerouted={shown != route(game, invitation)}
      />
    </g>
  }
}

pub view Thread(invitation: Invitation, chutes: List<Chute>, is_rerouted: Bool = false) {
  live path = thread_path(chutes)

  <g
    class="thread {owner_of(invitation).name}"
    class.rerouted={is_rerouted}
    data-invitation={invitation}
  >
    <path class="casing" d={@path}/>
    <path class="silk" d={@path}/>
  </g>
}

// Pointing at either end of a thread picks it out from the others of its color.
pub view ThreadEnds() {
  claim never uses Storage.set

  for chute in 0..chute_count {
    for (end, y) in [(ThreadEnd.top(chute), waiting_y), (ThreadEnd.foot(chute), landing_y)] key y {
      <circle
        class="thread-end"
        cx={chute_x(chute)}
        cy={y}
        r="44"
        on.pointerenter={following.point_at(end)}
        on.pointerleave={following.point_away()}
      />
    }
  }
}

pub view Envelopes(game: Game, elapsed: F64) {
  // These stay behind when the envelopes fall, to show where each thread began.
  for chute, invitation in game.deal key invitation {
    <g transform="translate({chute_x(chute)} {waiting_y})"><Seal invitation={invitation}/></g>
  }

  for chute, invitation in game.bottom() key invitation {
    pose = pose_on(route(game, invitation), progress(Slot.all[chute], elapsed))
    <g class="invitation" data-invitation={invitation} transform={pose.transform()}>
      <Envelope invitation={invitation}/>
    </g>
  }
}

view Envelope(invitation: Invitation) {
  <g class={owner_of(invitation).name}>
    <rect class="paper" x="-36" y="-25" width="72" height="50" rx="4"/>
    <path class="fold" d="M -35 -23 L 0 5 L 35 -23 M -35 23 L -10 -3 M 35 23 L 10 -3"/>
    <Seal invitation={invitation}/>
  </g>
}

// An invitation's number on its owner's wax, drawn at the origin.
pub view Seal(invitation: Invitation) {
  <g class="seal {owner_of(invitation).name}">
    <circle r="16"/>
    <text>"{invitation}"</text>
  </g>
}
