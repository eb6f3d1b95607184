// The lemmas that proved.stet uses.

part of proved

spec fn has_no_broken_reference(records: [Record<Text>]) -> Bool {
  every record in records {
    every target in record.references {
      every day: Int {
        if record.period.has(day) { exists_on(records, target, day) }
      }
    }
  }
}

// If no reference is broken, all the keys that exist on a day can exist together.
proof fn is_in_a_group(records: [Record<Text>], key: Text, day: Int) {
  require has_no_broken_reference(records) and exists_on(records, key, day)
  claim any keys: List<Text> { keys.has(key) and can_exist_together(records, keys, day) }

  existing = records.filter(record => record.period.has(day)).map(record => record.key)
  prove existing.has(key) and can_exist_together(records, existing, day)
}

// Pieces that are apart can only have all of a period's days if there's just one.
proof fn is_whole(pieces: [Period], whole: Period) {
  require are_apart(pieces) and every day: Int { covers(pieces, day) == whole.has(day) }
  claim pieces == [whole]

  prove covers(pieces, whole.start) and covers(pieces, whole.end - 1)
  prove not covers(pieces, pieces[0].end)
  prove every piece in pieces {
    covers(pieces, piece.start) and covers(pieces, piece.end - 1)
  }
}
