// One of a resident's own tips, with what they can do to it.
import calls
import editing { Draft }
import widgets/dialog
import widgets/toasts
import ../../src/following { OwnTip }
import ../../src/tips
import ./follow_up_views { UpdateNote }
import ./layout { DialogButtons }
import ./tip_fields { TipFields }
import ./tip_progress { Progress, StageBadges }
import ./topic_views { ProblemIcon, weeks_text }

pub view TipCard(tip: OwnTip) {
  live subject = tip.sent.id.subject
  live details = tip.sent.details
  live title = "{@subject.problem.label} on {tip.street_name}"
  live decision = calls.deciding_on(tip.sent)
  var is_editing = false
  var is_withdrawing = false

  fn withdraw() {
    await Server.tips.withdraw(@decision.seen, [])
    toasts.show("Your tip has been withdrawn.")
  }

  <article class="card stack tip">
    <header>
      <span class="problem-icon"><ProblemIcon problem={@subject.problem}/></span>
      <div><h2>{@title}</h2><p class="muted week">{weeks_text(@details.weeks)}</p></div>
      <StageBadges tip={tip}/>
    </header>
    <blockquote class="words">{@details.words}</blockquote>
    <p class="muted contact">
      if @details.contact.is_blank() {
        "You've given no name or way to reach you."
      } else {
        "You've given this way to reach you: {@details.contact}"
      }
    </p>
    <Progress tip={tip}/>
    for note in tip.notes key note.weeks[0] {
      <UpdateNote update={note.update} weeks={if tip.weeks.size > 1 { note.weeks } else { [] }}/>
    }
    if tip.weeks.all(week => week.stage is not :open) {
      <footer class="row">
        <button class="small" aria-label="Change {@title}" on.click={@is_editing = true}>
          "Change"
        </button>
        <button
          class="ghost small"
          aria-label="Withdraw {@title}"
          on.click={@is_withdrawing = true}
        >
          "Withdraw"
        </button>
      </footer>
    }
    if @is_editing {
      <TipEditor tip={tip} title={@title} on.close={@is_editing = false}/>
    }
    if @is_withdrawing {
      <WithdrawDialog on.accept={await withdraw()} on.close={@is_withdrawing = false}/>
    }
  </article>
}

// `dialog.confirm` would close by itself if the tip opened meanwhile, and not say that it had.
view WithdrawDialog(on.accept, on.close) {
  <dialog.AlertDialog aria-label="Withdraw this tip?" on.close={on.close()}>
    <form on.submit={await on.accept()}>
      <h2>"Withdraw this tip?"</h2>
      <p>
        "It will never open or count toward a neighbor's tip, and nobody can see it in the app afterward. Whoever runs the server may still have a copy."
      </p>
      <footer>
        <button class="danger">"Withdraw it"</button>
        <button type="button" autofocus on.click={on.close()}>"Keep it"</button>
      </footer>
    </form>
  </dialog.AlertDialog>
}

view TipEditor(tip: OwnTip, title: Str, on.close) {
  var draft = Draft.of(tip.sent.details)

  <dialog.Dialog class="editor" aria-label="Change your tip" on.close={on.close()}>
    <form
      data-never-store=""
      edits={edit @draft}
      key={tip.sent.id}
      on.submit={
        await Server.tips.change(tip.sent.id, [], form)
        on.close()
      }
    >
      <h2>{title}</h2>
      <TipFields details={edit @draft}/>
      <DialogButtons accept="Save" on.cancel={on.close()}/>
    </form>
  </dialog.Dialog>
}
