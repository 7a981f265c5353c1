// Finds people and shifts by their names.
import ./period { PersonId, ShiftId }

pub table NameProblem | message: LogLine {
  repeated            | "is listed twice"
  unknown_person      | "isn't on the staff"
  unknown_shift       | "isn't an open shift"
  not_a_volunteer     | "isn't one of this shift's volunteers"
}

pub data NameError { path: Text, name: Text, problem: NameProblem }

pub NameError is Shown {
  fn text(self) -> LogLine { "{@path}: {@name} {@problem.message}" }
}

pub spec fn has_no_repeats(names: [Text]) -> Bool {
  every later in 0..names.size {
    every earlier in 0..later { names[earlier] != names[later] }
  }
}

// Gives each name its position, which is its id.
pub fn index_names(names: [Text], path: Str) -> Map<Text, Size> {
  claim succeeds == has_no_repeats(names)
  claim if succeeds {
    every name, id in result { id < names.size and names[id] == name }
  }

  claim if succeeds {
    every name in names { result.has(name) }
  }

  var ids = Map<Text, Size>()
  for id, name in names {
    // The map holds just the names so far, so a name that it has is a repeat.
    invariant every earlier in 0..id { ids.has(names[earlier]) }
    invariant every known, at in ids { at < id and names[at] == known }

    if ids.has(name) { fail NameError { path, name, problem: :repeated } }
    ids[name] = id
  }

  ids
}

pub fn check_no_repeats(names: [Text], path: Str) { _ = index_names(names, path) }

pub fn find_person(ids: Map<Text, PersonId>, name: Str, path: Str) -> PersonId {
  ids.get(name) else fail NameError { path, name, problem: :unknown_person }
}

pub fn find_shift(ids: Map<Text, ShiftId>, name: Str, path: Str) -> ShiftId {
  ids.get(name) else fail NameError { path, name, problem: :unknown_shift }
}
