// The opponent's search, as a lamp in each hole that it has weighed.
import ../rules/opponent { Rating }
import ./gates { placement }
import ./layout { band_height }

const brightest = 12

// A lamp dims by a step for each point that its gate is worse than the best one.
fn brightness(outlook: Int, best: Int) -> Int { max(1, brightest - (best - outlook) / 2) }

pub view Lamps(ratings: List<Rating>) {
  best = ratings.map(it => it.outlook).max() else return

  // A hole's two gates are next to each other in the list.
  for i, pair in ratings.chunks(2) key i {
    better = pair.max_by(it => it.outlook) else continue
    level = brightness(better.outlook, best)
    <circle
      class="lamp"
      transform={placement(better.gate)}
      cy={band_height / 2}
      r={5 + level}
      opacity={F64(level) / F64(brightest)}
    />
  }
}
