// The dialogs in which a resident changes or withdraws a tip.
import calls { CallError }
import editing { Draft }
import time
import widgets/dialog
import ../../src/following { OwnTip }
import ../../src/tips
import ./layout { DialogButtons }
import ./tip_fields { TipFields }
import ./tip_progress { weeks_at }
import ./topic_views { Dates }
import ./week_choice { WeekChoice }

// The card behind a dialog follows other people's changes, so the dialog sends the weeks that were
// open when it appeared. If another has opened since, the server stops the writer and names it, and
// their next try includes it.
helper watching_open_weeks(tip: OwnTip) {
  pub live weeks = weeks_at(tip, :open)
  var last_told = weeks_at(tip, :open)
  pub live seen = @last_told

  // Returns the refusal, for the form to show.
  pub fn learn_from(refusal: CallError) -> CallError {
    if refusal.code == "week_opened" { @last_told = @weeks }
    refusal
  }
}

// `dialog.confirm` would close by itself if the tip opened meanwhile, and not say that it had.
pub view WithdrawDialog(tip: OwnTip, on.accept: List<time.Date>, on.close) {
  live open = watching_open_weeks(tip)
  live sealed = tip.sent.details.weeks.filter(week => not @open.weeks.has(week))

  <dialog.AlertDialog aria-label="Withdraw this tip?" on.close={on.close()}>
    <form on.submit={await on.accept(@open.seen) catch e { fail @open.learn_from(e) }}>
      <h2>
        if @open.weeks.is_empty() { "Withdraw this tip?" } else { "Withdraw its sealed weeks?" }
      </h2>
      <dl class="withdrawal">
        if not @sealed.is_empty() { <dt>"Taken back"</dt><dd><Dates weeks={@sealed}/></dd> }
        if not @open.weeks.is_empty() {
          <dt>"Open, and staying"</dt><dd><Dates weeks={@open.weeks}/></dd>
        }
      </dl>
      <p>
        if @open.weeks.is_empty() {
          "It will never open or count toward a neighbor's tip, and nobody can see it in the app afterward. "
        } else {
          "Reporters keep your words for the open weeks. A week that's taken back will never open or count toward a neighbor's tip, and nobody can see it in the app afterward. "
        }
        "Whoever runs the server may still have a copy."
      </p>
      <footer>
        <button class="danger">"Withdraw it"</button>
        <button type="button" autofocus on.click={on.close()}>"Keep it"</button>
      </footer>
    </form>
  </dialog.AlertDialog>
}

pub view TipEditor(tip: OwnTip, title: Str, is_street_closed: Bool, on.close) {
  live open = watching_open_weeks(tip)
  var draft = Draft.of(tip.sent.details)

  // What has opened can't be changed, so anything that was entered in its place has to go.
  task restore_what_opened {
    run while not @open.weeks.is_empty()
    restart on @open.weeks

    saved = tip.sent.details
    @draft.words.set(saved.words)
    @draft.needs.set(saved.needs)
    @draft.contact.set(saved.contact)
    chosen = @draft.weeks.value() else []
    @draft.weeks.set(chosen + @open.weeks.filter(week => not chosen.has(week)))
  }

  <dialog.Dialog class="editor" aria-label="Change your tip" on.close={on.close()}>
    <form
      data-never-store=""
      autocomplete="off"
      edits={edit @draft}
      key={tip.sent.id}
      on.submit={
        await Server.tips.change(tip.sent.id, @open.seen, form) catch e { fail @open.learn_from(e) }
        on.close()
      }
    >
      <h2>{title}</h2>
      if not @open.weeks.is_empty() {
        <p class="alert">
          "Reporters have this tip, so its words, number and contact can't change, and its open weeks stay. You can add weeks and drop sealed ones. A week that has its backing opens right away."
        </p>
      }
      if is_street_closed {
        <p class="alert">
          "The paper no longer takes tips about this street, so you can't add weeks."
        </p>
      }
      <WeekChoice
        chosen={edit @draft.weeks}
        saved={tip.sent.details.weeks}
        open={@open.weeks}
        may_add={not is_street_closed}
      />
      if @open.weeks.is_empty() { <TipFields details={edit @draft}/> }
      <DialogButtons accept="Save" on.cancel={on.close()}/>
    </form>
  </dialog.Dialog>
}
