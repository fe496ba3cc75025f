// The club's awards, and a member's progress toward them. Progress is worked out from her log each
// time, so there's no count that could drift from it.
import server/store
import ./names { Name }
import ./observer { Entry }

// It's earned by finding any `needed` of its objects.
pub data Award { name: Name, objects: Set<Text>, needed: Int } where 1 <= needed <= objects.size

pub fn found_objects(log: [Entry]) -> Set<Text> {
  claim every object: Text { result.has(object) == has_found(log, object) }

  var found = Set<Text>()
  for entry in log {
    if entry.outcome is :found { found.add(entry.object) }
  }

  found
}

pub fn Award.progress(self, found: Set<Text>) -> Int {
  claim 0 <= result <= @objects.size

  @objects.count(object => found.has(object))
}

pub fn Award.is_earned(self, found: Set<Text>) -> Bool { @progress(found) >= @needed }

// The objects of the awards that she hasn't earned.
pub fn objects_for_awards(awards: store.Table<Text, Award>, log: [Entry]) -> Set<Text> {
  claim every object: Text {
    result.has(object) == any id: Text { counts_toward(object, id, awards, log) }
  }

  found = found_objects(log)
  var objects = Set<Text>()
  ids = awards.all().keys()
  for at, id in ids {
    invariant every object: Text {
      objects.has(object) == any i in 0..at { counts_toward(object, ids[i], awards, log) }
    }

    if awards.get(id) is some(award) and not award.is_earned(found) {
      objects.add_all(award.objects)
    }
  }

  objects
}

pub spec fn has_found(log: [Entry], object: Str) -> Bool {
  any entry in log { entry.outcome is :found and entry.object == object }
}

// How many of the award's objects she has found, each counted once.
pub spec fn Award.finds_in(self, log: [Entry]) -> Int {
  @objects.count(object => has_found(log, object))
}

pub spec fn counts_toward(
  object: Str,
  award_id: Str,
  awards: store.Table<Text, Award>,
  log: [Entry],
) -> Bool {
  awards.row(award_id) is some(award)
    and award.objects.has(object)
    and award.finds_in(log) < award.needed
}

pub proof fn it_is_earned_by_enough_objects(award: Award, log: [Entry]) {
  claim award.progress(found_objects(log)) == award.finds_in(log)
  claim award.is_earned(found_objects(log)) == (award.finds_in(log) >= award.needed)
}

// The harm: an award for several objects is never earned by seeing one of them again and again.
pub proof fn one_object_is_not_enough(award: Award, log: [Entry], object: Text) {
  require award.needed >= 2
  require every entry in log {
    if entry.outcome is :found { entry.object == object }
  }

  claim not award.is_earned(found_objects(log))
}

// Nor is an award ever lost by a later report.
pub proof fn it_stays_earned(award: Award, log: [Entry], later: [Entry], longer_log: [Entry]) {
  require longer_log == log + later and award.is_earned(found_objects(log))
  claim award.is_earned(found_objects(longer_log))
}

// A report adds 1 if it's her first find of one of the award's objects. Any other adds nothing.
pub proof fn an_object_counts_once(award: Award, log: [Entry], entry: Entry, longer_log: [Entry]) {
  require longer_log == log + [entry]

  spec is_first_find = entry.outcome is :found and not has_found(log, entry.object)
  claim award.progress(found_objects(longer_log))
    == award.progress(found_objects(log))
      + if is_first_find and award.objects.has(entry.object) { 1 } else { 0 }
}

pub proof fn an_empty_log_has_no_progress(award: Award) {
  claim award.progress(found_objects([])) == 0
}
