// A slow model of which weeks open, which tries every set that could. It shares no code with the
// app.

// Five residents, who start in four households, two problems, and three weeks in a row.
pub type Person = Int where 0 <= it <= 4
pub type Home = Int where 0 <= it <= 3
pub type Matter = Int where 0 <= it <= 1
pub type Week = Int where 0 <= it <= 2
pub type Few = Int where 1 <= it <= 3

pub const everyone: [Person] = [0, 1, 2, 3, 4]
pub const all_weeks: [Week] = [0, 1, 2]

// Each bit says whether a week is chosen.
pub type Choice = Int where 0 <= it <= 7

pub fn weeks_in(choice: Choice) -> List<Week> {
  all_weeks.filter(week => (choice >> week) & 1 == 1)
}

// One week of a tip. `tip` is the same in all of that tip's weeks.
pub data ModelWeek {
  tip: Int = 0,
  person: Person,
  matter: Matter,
  week: Week,
  home: Home,
  needs: Few,
  is_open: Bool = false,
  counts: Bool = true,
}

fn ModelWeek.is_at(self, person: Person, matter: Matter, week: Week) -> Bool {
  (@person, @matter, @week) == (person, matter, week)
}

pub data Model { homes: List<Home?> = [0, 1, 2, 3, 0], weeks: List<ModelWeek> = [] }

pub fn Model.find(self, person: Person, matter: Matter, week: Week) -> ModelWeek? {
  copy @weeks.first_where(it => it.is_at(person, matter, week))
}

pub fn Model.drop_sealed(edit self, person: Person, matter: Matter, week: Week) {
  @weeks.retain(it => it.is_open or not it.is_at(person, matter, week))
}

pub fn Model.housemates(self, person: Person) -> List<Person> {
  everyone.filter(
    other => other != person and @homes[other] is not none and @homes[other] == @homes[person]
  )
}

// Someone's weeks stop counting when they leave their household.
pub fn Model.move(edit self, person: Person, home: Home?) {
  if @homes[person] == home { return }
  @homes[person] = home
  for edit each in @weeks {
    if each.person == person { each.counts = false }
  }
}

// Each week of each problem is judged alone.
pub fn Model.open_all(edit self) {
  @weeks = @weeks.group_by(it => (it.matter, it.week)).values().flat_map(alike => opened(alike))
}

// Opens every set in which each has enough other households.
fn opened(alike: [ModelWeek]) -> List<ModelWeek> {
  var weeks: List<ModelWeek> = alike
  for choice in 0..1 << weeks.size {
    var trial = copy weeks
    for i in 0..trial.size {
      if (choice >> i) & 1 == 1 { trial[i].is_open = true }
    }

    is_fair = every i in 0..trial.size { trial[i] == weeks[i] or is_content(trial[i], trial) }
    if is_fair { weeks = trial }
  }

  weeks
}

fn is_content(own: ModelWeek, trial: [ModelWeek]) -> Bool {
  others = [0, 1, 2, 3].count(home => {
    home != own.home and trial.any(other => other.is_open and other.counts and other.home == home)
  })

  own.counts and others >= own.needs
}
