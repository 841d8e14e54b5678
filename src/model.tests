// A slow model of which tips open, which tries every set that could. It shares no code with the
// app.

// Five residents, who start in four households, and two topics.
pub type Person = Int where 0 <= it <= 4
pub type Home = Int where 0 <= it <= 3
pub type Subject = Int where 0 <= it <= 1
pub type Few = Int where 1 <= it <= 3

pub data ModelTip {
  person: Person,
  subject: Subject,
  home: Home,
  needs: Few,
  is_open: Bool = false,
  counts: Bool = true,
}

pub data Model { homes: List<Home?> = [0, 1, 2, 3, 0], tips: List<ModelTip> = [] }

pub fn Model.has_open(self, person: Person, subject: Subject) -> Bool {
  @tips.any(tip => tip.person == person and tip.subject == subject and tip.is_open)
}

pub fn Model.drop_sealed(edit self, person: Person, subject: Subject) {
  @tips.retain(tip => tip.person != person or tip.subject != subject or tip.is_open)
}

// Someone's tips stop counting when they leave their household.
pub fn Model.move(edit self, person: Person, home: Home?) {
  if @homes[person] == home { return }
  @homes[person] = home
  for edit tip in @tips {
    if tip.person == person { tip.counts = false }
  }
}

// Opens every set of sealed tips in which each has enough other households.
pub fn Model.open_all(edit self) {
  for choice in 0..1 << @tips.size {
    var trial = copy @tips
    for i in 0..trial.size {
      if (choice >> i) & 1 == 1 { trial[i].is_open = true }
    }

    is_fair = every i in 0..trial.size { trial[i] == @tips[i] or is_content(trial[i], trial) }
    if is_fair { @tips = trial }
  }
}

fn is_content(tip: ModelTip, trial: [ModelTip]) -> Bool {
  others = [0, 1, 2, 3].count(home => {
    home != tip.home and trial.any(other => {
      other.is_open and other.counts and other.subject == tip.subject and other.home == home
    })
  })

  tip.counts and others >= tip.needs
}
