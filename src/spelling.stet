// Which settings are in use. There's no list of the product's, and a misspelled key would hide its
// clashes. So the form suggests the keys in use, and a new one is pointed out.
import ../share/trial { Trial }
import ./state { State }

// Whether any experiment but `number` is on this setting, and hasn't been withdrawn.
pub spec fn is_in_use(db: State, setting: Str, number: Int?) -> Bool {
  any other: Int {
    other != number
      and db.experiments.row(other) is some(saved)
      and saved.status is not :withdrawn
      and saved.proposal.trial.setting == setting
  }
}

pub fn is_new_setting(db: State, number: Int?, trial: Trial) -> Bool {
  claim result != is_in_use(db, trial.setting, number)

  users = db.experiments.all_with_key(it => it.setting, trial.setting).limit(2)
  users.keys().all(other => other == number)
}

pub fn settings_in_use(db: State) -> List<Text> {
  claim every setting: Text { result.has(setting) == is_in_use(db, setting, none) }

  var settings = Set<Text>()
  for row in db.experiments.all_by(it => it.setting) {
    invariant every setting in settings { is_in_use(db, setting, none) }
    invariant every number: Int {
      if db.experiments.row(number) is some(saved) and saved.status is not :withdrawn {
        _rest.rows_left().has(number) or settings.has(saved.proposal.trial.setting)
      }
    }

    settings.add(row.value().proposal.trial.setting)
  }

  settings.into_list()
}
