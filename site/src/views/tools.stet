// The workshop's heading, and the panels beside its street.
import ../workshop { Part }
import ./brief { Masthead }
import ./placing { Placing }

pub view Heading() {
  <Masthead title={workshop.draft.shown_title()}>"Workshop"</Masthead>
}

pub view Tools() {
  <div class="tools">
    <Panel part={:people} title="Who stands where"><Placing/></Panel>
  </div>
}

view Panel(part: Part, title: Str, children: view()) {
  <section class="tool tool-{part.name}" aria-label={title}>
    <h3>{title}</h3>
    children()
    if workshop.notice is some(notice) and notice.part == part {
      <p class="alert danger" role="alert">{notice.reason}</p>
    }
  </section>
}
