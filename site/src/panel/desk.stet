// A card with a headline, a sentence or two, and the buttons that go with them.
import ../rules/ballroom { Clerk }

pub view Desk(
  clerk: Clerk,
  headline: Str,
  detail: Str,
  remarks: List<Text> = [],
  warning: Text? = none,
  is_looking_back: Bool = false,
  children: view(),
) {
  <section
    class="desk {clerk.name}"
    class.looking-back={is_looking_back}
    aria-label="Desk"
    tabindex="-1"
  >
    <div role="status">
      <h2>{headline}</h2>
      <p>{detail}</p>
      for remark in remarks { <p class="remark">{remark}</p> }
      if warning is some(text) { <p class="remark caution">{text}</p> }
    </div>
    <footer>children()</footer>
  </section>
}
