// One of a resident's own tips, with what they can do to it.
import calls
import time
import widgets/toasts
import ../../src/following { OwnTip }
import ../../src/streets { Street }
import ../../src/tips
import ./follow_up_views { UpdateNote }
import ./tip_dialogs { TipEditor, WithdrawDialog }
import ./tip_progress { Progress, StageBadges }
import ./topic_views { Dates, ProblemIcon }

// `street` is none if it has been removed.
pub view TipCard(tip: OwnTip, street: Street?) {
  live subject = tip.sent.id.subject
  live details = tip.sent.details
  live title = "{@subject.problem.label} on {tip.street_name}"
  live decision = calls.deciding_on(tip.sent)
  var is_editing = false
  var is_withdrawing = false

  fn withdraw(seen_open: [time.Date]) {
    await Server.tips.withdraw(@decision.seen, seen_open)
    @is_withdrawing = false
    toasts.show(
      if seen_open.is_empty() {
        "Your tip has been withdrawn."
      } else {
        "Your tip's sealed weeks have been withdrawn."
      }
    )
  }

  <article class="card stack tip">
    <header>
      <span class="problem-icon"><ProblemIcon problem={@subject.problem}/></span>
      <div><h2>{@title}</h2><p class="muted week"><Dates weeks={@details.weeks}/></p></div>
      <StageBadges tip={tip}/>
    </header>
    <blockquote class="words">{@details.words}</blockquote>
    <p class="muted contact">
      if @details.contact.is_blank() {
        "You've given no name or way to reach you."
      } else {
        "You've given this way to reach you: {@details.contact}"
      }
    </p>
    <Progress tip={tip} is_street_removed={street is none}/>
    for note in tip.notes key note.weeks[0] {
      <UpdateNote update={note.update} weeks={if tip.weeks.size > 1 { note.weeks } else { [] }}/>
    }
    <footer class="row">
      <button class="small" aria-label="Change {@title}" on.click={@is_editing = true}>
        "Change"
      </button>
      if tip.weeks.any(week => week.stage is not :open) {
        <button
          class="ghost small"
          aria-label="Withdraw {@title}"
          on.click={@is_withdrawing = true}
        >
          "Withdraw"
        </button>
      }
    </footer>
    if @is_editing {
      <TipEditor
        tip={tip}
        title={@title}
        is_street_closed={street?.is_closed else true}
        on.close={@is_editing = false}
      />
    }
    if @is_withdrawing {
      <WithdrawDialog
        tip={tip}
        on.accept={await withdraw(value)}
        on.close={@is_withdrawing = false}
      />
    }
  </article>
}
