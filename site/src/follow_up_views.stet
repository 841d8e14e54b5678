// The newsroom's follow-up on an incident, as a reporter edits it and as a resident reads it.
import editing { Draft }
import locale
import time
import widgets/toasts
import ../../share/status { Status }
import ../../share/topics { Topic }
import ../../src/follow_ups { Details, Update }
import ./topic_views { Dates }

pub fn status_of(update: Update?) -> Status { update?.details.status else :new }

pub view StatusBadge(status: Status) {
  <span
    class="badge story"
    class.warning={status is :new}
    class.hue-1={status is :looking}
    class.success={status is :published}
  >
    {status.label}
  </span>
}

pub view FollowUpForm(topic: Topic, update: Update?) {
  var draft = Draft.of(update?.details else Details {})

  <form
    class="card"
    edits={edit @draft}
    key={topic}
    on.submit={
      await Server.follow_ups.save(topic, form)
      toasts.show("Your follow-up has been saved.", kind: :success)
    }
  >
    <h2>"Follow up"</h2>
    <label>
      "The story"
      <select value={edit @draft.status}>
        for status in Status.all key status { <option value={status.name}>{status.label}</option> }
      </select>
    </label>
    <div>
      <label>"Message to the residents" <textarea value={edit @draft.message}></textarea></label>
      <small class="muted">"Everyone with an open tip here sees both, with your name."</small>
    </div>
    if update is some(saved) {
      <small class="muted byline">"Last saved by {byline(saved)}"</small>
    }
    <button class="primary">"Save"</button>
  </form>
}

// `weeks` says which of a tip's weeks it's about, if that needs saying.
pub view UpdateNote(update: Update, weeks: [time.Date]) {
  <div class="stack note">
    <p class="row">
      <strong>"From the newsroom"</strong><StatusBadge status={update.details.status}/>
    </p>
    if not weeks.is_empty() {
      <small class="note-weeks">"About " <Dates weeks={weeks}/></small>
    }
    if not update.details.message.is_blank() { <p class="message">{update.details.message}</p> }
    <small class="muted byline">{byline(update)}</small>
  </div>
}

fn byline(update: Update) -> Text {
  "{update.author_name}, {locale.moment_date(update.saved_at)}"
}
