// Lemmas about the log's ids, which show that no entry is counted twice.
part of game

pub spec fn have_rising_ids(entries: [Entry]) -> Bool {
  every later in 0..entries.size {
    every earlier in 0..later { entries[earlier].id < entries[later].id }
  }
}

pub proof fn ids_rise(game: Game) { claim have_rising_ids(game.entries) }

proof fn is_logged_once(entries: [Entry], schedule: Schedule, until: Int) {
  require have_rising_ids(entries)
  claim every entry in entries {
    terms_logged(entries, schedule, entry.id, until) == terms_due(entry, schedule, until)
  }

  if entries.size > 0 { is_logged_once(entries[..entries.size - 1], schedule, until) }
}
