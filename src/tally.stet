// Counts how often each word was written.
import ./grid { Square, spell }

// `writers` are indexes into the list that was counted.
pub data Tally { word: List<Square>, writers: List<Size> }

// Groups equal words, the most frequent first, and ties in alphabetical order.
pub fn by_frequency(words: [List<Square>]) -> List<Tally> {
  // **Everyone is counted once, for the word that they wrote:** each is in some tally, a tally has
  // just its word's writers, and no word has two tallies.
  claim every writer in 0..words.size {
    any tally in result { tally.writers.has(writer) }
  }

  claim every tally in result {
    tally.writers == indexes_of(words, tally.word) and tally.writers.size > 0
  }

  claim result.all_distinct(tally => tally.word)

  // The most frequent comes first.
  claim every j in 0..result.size {
    every i in 0..j { result[i].writers.size >= result[j].writers.size }
  }

  var groups = Map<List<Square>, List<Size>>()
  for writer, word in words {
    invariant every earlier in 0..writer {
      groups.get(words[earlier]) is some(writers) and writers.has(earlier)
    }

    invariant every key, writers in groups {
      writers == range_list(0, writer).filter(earlier => words[earlier] == key) and writers.size > 0
    }

    groups.get_or_insert(word, []).push(writer)
  }

  var tallies = groups.entry_list().map(group => Tally { word: group.key, writers: group.value })
  prove every writer in 0..words.size {
    any tally in tallies { tally.writers.has(writer) }
  }

  tallies.sort_by(tally => (-tally.writers.size, spell(tally.word)))
  tallies
}

pub spec fn indexes_of(words: [List<Square>], word: [Square]) -> [Int] {
  range_list(0, words.size).filter(writer => words[writer] == word)
}
