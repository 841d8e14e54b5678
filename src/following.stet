// What a resident sees of their own tips.
import server/backend { User }
import ../share/topics { Topic }
import ./follow_ups
import ./follow_ups { Update }
import ./records { Tip }
import ./state { as_resident, State }
import ./tips { Details, Sent }

// A tip is on hold from when its writer leaves its household until they save it again.
pub type Stage = sealed | on_hold | open

// `has_incident` is whether reporters have any tip on its topic. Only an open tip has an `opening`,
// or the newsroom's `update`.
pub data OwnTip {
  sent: Sent,
  street_name: Text,
  stage: Stage,
  has_incident: Bool,
  opening: Opening? = none,
  update: Update? = none,
} where (opening is not none) == (stage is :open)

// `support` is how many other households have matching tips that are open.
pub data Opening { opened_at: Moment, support: Int }

// Gives the newest first.
export query mine(user: User, db: State) -> List<OwnTip> {
  resident = as_resident(user)
  sealed = db.own_sealed_tips(resident).map(((topic, tip)) => {
    describe(db, topic, tip, if db.is_counted(resident.id, tip) { :sealed } else { :on_hold })
  })

  opened = db.own_open_tips(resident).map(((topic, open)) => {
    opening = Opening { opened_at: open.opened_at, support: db.open_company(topic, open.tip) }
    update = follow_ups.latest(db, db.incident_at(topic))
    OwnTip { ..describe(db, topic, open.tip, :open, opening), update }
  })

  (sealed + opened).sorted_by(tip => tip.sent.sent_at).reversed()
}

fn describe(db: State, topic: Topic, tip: Tip, stage: Stage, opening: Opening? = none) -> OwnTip {
  OwnTip {
    sent: Sent { topic, details: Details(tip), sent_at: tip.sent_at },
    street_name: db.street_name(topic.street),
    stage,
    has_incident: db.has_incident(topic),
    opening,
  }
}
