// The workshop's heading, and the panels beside its street.
import icons { Icon }
import router

import ../addresses
import ../rules/draft { Draft }
import ../rules/wording
import ../workshop { Part }
import ./brief { Masthead }
import ./listing { Listing }
import ./placing { Placing }
import ./reason { Reason }
import ./sharing { Sharing }

pub view Heading(id: Str) {
  live can_try = workshop.draft.trial() is not none

  <Masthead title={workshop.draft.shown_title()}>
    "Workshop · {wording.standing(workshop.par)}"
  </Masthead>
  <div class="next-step">
    <button class="primary" disabled={not @can_try} on.click={router.push(addresses.of_trial(id))}>
      <Icon name={icons.play}/>"Try it"
    </button>
    if addresses.link_to(workshop.draft) is some(link) {
      <Sharing key={link} link={link}/>
    } else if @can_try {
      <p>"Win it to get a link to send."</p>
    } else {
      <p>"Put someone in the order first."</p>
    }
  </div>
}

pub view Tools() {
  <div class="tools">
    <Panel part={:people} title="Who stands where"><Placing/></Panel>
    <Panel part={:goal} title="The goal"><Listing/></Panel>
    <Panel part={:words} title="The words">
      <label>
        "Title"
        <input
          autocomplete="off"
          placeholder={Draft().shown_title()}
          value={workshop.draft.title}
          on.input={workshop.set_title(value)}
        />
      </label>
      <label>
        "Story"
        <textarea value={workshop.draft.story} on.input={workshop.set_story(value)}></textarea>
      </label>
    </Panel>
  </div>
}

view Panel(part: Part, title: Str, children: view()) {
  <section class="panel tool tool-{part.name}" aria-label={title}>
    <h3>{title}</h3>
    children()
    <Notice part={part}/>
  </section>
}

// Why the latest edit was refused, if this part asked for it.
pub view Notice(part: Part) {
  if workshop.notice is some(notice) and notice.part == part {
    <Reason class="reason-{part.name}" text={notice.reason}/>
  }
}
