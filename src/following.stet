// What a resident sees of their own tips.
import server/backend { User }
import ./state { as_resident, State }
import ./tips { Details, Sent }

// A tip is on hold while its writer isn't recorded in the household that it was sent from.
pub type Stage = sealed | on_hold

pub data OwnTip { sent: Sent, street_name: Text, stage: Stage }

// Gives the newest first.
export query mine(user: User, db: State) -> List<OwnTip> {
  resident = as_resident(user)
  var found = List<OwnTip>()
  for (topic, tip) in db.own_sealed_tips(resident) {
    found.push(OwnTip {
      sent: Sent { topic, details: Details(tip), sent_at: tip.sent_at },
      street_name: db.street_name(topic.street),
      stage: if db.homes.get(resident.id) == tip.household { :sealed } else { :on_hold },
    })
  }

  found.sorted_by(tip => tip.sent.sent_at).reversed()
}
