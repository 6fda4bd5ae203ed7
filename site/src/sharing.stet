// Passing a plan on, and replacing it with another.
import browser
import router
import uuid
import widgets/dialog
import widgets/toasts
import ./events
import ./ics
import ./link
import ./plan { Plan }
import ./spotlight
import ./state
import ./week_picker
import ./words

pub fn copy_link() {
  here = browser.window.location
  copy_text(
    "{here.origin}{here.pathname}#{link.encode(state.meeting)}",
    "Link copied. It holds a copy of this plan.",
  )
}

fn invitation() -> Text {
  words.invitation(state.meeting.title, state.people, spotlight.picked, state.length, state.viewer)
}

pub fn copy_invitation() { copy_text(invitation(), "Invitation copied.") }

pub fn add_to_calendar() {
  monday = state.monday else {
    week_picker.open("A calendar needs dates. Pick a week, check the time, and then add it.")
    return
  }

  titles = events.titles(state.meeting.title, spotlight.picked, state.found)
  id = "{uuid.v4(Random.bytes(16))}"
  sessions = events.of_sessions(monday, spotlight.picked, state.length, titles, invitation(), id)
  Files.download(File([ics.file(sessions, Clock.now())], "meeting.ics", type: "text/calendar"))
}

action copy_text(text: Text, success: Text) {
  queue if running

  if await Clipboard.write(text) {
    toasts.show(success, kind: :success)
  } else {
    toasts.show("This browser wouldn’t copy it.", kind: :error)
  }
}

pub action start_new_plan() {
  skip if running

  await offer_to_replace(Plan {}, "Start a new plan?")
}

task open_link {
  restart on router.fragment()

  if router.fragment().is_empty() { return }
  if link.decode(router.fragment()) is some(shared) {
    // A link that's pasted into an open tab arrives as Back and Forward do, and those decline any
    // open question. So let that move finish first.
    _ = await Window.next_frame()
    await offer_to_replace(shared, "Open the plan in this link?")
  } else {
    toasts.show("That link is damaged or cut short, so it wasn’t opened.", kind: :error)
  }

  // Otherwise a reload would offer the link again, over any changes made since.
  router.replace("/")
}

fn offer_to_replace(next: Plan, question: Str) {
  state.catch_up()
  if state.has_work and next != state.meeting {
    detail = "This replaces the plan that’s kept in this browser."
    if not await dialog.confirm(question, detail: detail, accept: "Replace", is_destructive: true) {
      return
    }
  }

  state.replace_plan(next)
  spotlight.pick([])
}
