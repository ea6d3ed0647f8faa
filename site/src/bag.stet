// Paying for new letters. A bag and a bill are both lists of letters, in which order doesn't
// matter.
import ./edits {
  Edit, changes, is_shortest, kept, keeps_only_old_letters, shortest_scripts, turns, written,
}

// The letters that a script brings in. Kept letters are free, and dropped ones earn nothing back.
pub fn bill_for(script: [Edit]) -> List<u8> {
  // Each letter of the new word is either kept or paid for, and nothing else is paid for.
  claim every letter: u8 {
    result.count_of(letter) + kept(script, letter) == written(script).count_of(letter)
  }

  claim result.size <= changes(script)

  script.filter_map(step => match step {
    :swap(_, letter) | :add(letter) => some(letter)
    :keep(_) | :drop(_) => none
  })
}

// No letter comes from nowhere, and none is paid for that the new word doesn't use.
pub proof fn pays_for_new_letters(script: [Edit], from: [u8], to: [u8]) {
  require turns(script, from, to)
  claim every letter: u8 {
    paid = bill_for(script).count_of(letter)
    paid == to.count_of(letter) - kept(script, letter)
      and to.count_of(letter) - from.count_of(letter) <= paid <= to.count_of(letter)
  }

  keeps_only_old_letters(script, from, to)
}

// Each free edit drops a letter, so a script that ends on a long word has to pay for many of them.
pub proof fn drops_only_what_it_has(script: [Edit], from: [u8], to: [u8]) {
  require turns(script, from, to)
  claim changes(script) + to.size <= 2 * bill_for(script).size + from.size

  if script.last() is some(ending) {
    drops_only_what_it_has(
      script[..script.size - 1],
      if ending.before() is none { from } else { from[..from.size - 1] },
      if ending.after() is none { to } else { to[..to.size - 1] },
    )
  }
}

pub fn can_pay(bag: [u8], bill: [u8]) -> Bool {
  claim result == every letter: u8 { bill.count_of(letter) <= bag.count_of(letter) }

  bill.all(letter => copies(bill, letter) <= copies(bag, letter))
}

pub fn copies(letters: [u8], letter: u8) -> Int {
  claim result == letters.count_of(letter)

  letters.count(other => other == letter)
}

// The letters that are left when each of `taken` has been taken out, if it's there.
pub fn minus(letters: [u8], taken: [u8]) -> List<u8> {
  claim every letter: u8 {
    result.count_of(letter) == max(letters.count_of(letter) - taken.count_of(letter), 0)
  }

  claim result.is_empty() == can_pay(taken, letters)
  claim result.size <= letters.size
  claim if can_pay(letters, taken) { result.size == letters.size - taken.size }

  var left: List<u8> = letters
  for done, letter in taken {
    invariant every other: u8 {
      left.count_of(other) == max(letters.count_of(other) - taken[..done].count_of(other), 0)
    }

    // If every letter is there to be taken, each turn takes out just one.
    invariant if can_pay(letters, taken) { left.size == letters.size - done }

    prove taken[..done].count_of(letter) < taken.count_of(letter)
    prove if can_pay(letters, taken) { left.count_of(letter) > 0 }
    if left.find(letter) is some(at) { left.remove(at) }
  }

  prove if left.first() is some(letter) { left.count_of(letter) > 0 }
  left
}

// Whether the bag can pay for any one of the shortest scripts.
pub spec fn can_afford(from: [u8], to: [u8], bag: [u8]) -> Bool {
  any script: List<Edit> {
    is_shortest(script, from, to) and can_pay(bag, bill_for(script))
  }
}

pub proof fn affords_only_what_it_can_spell(from: [u8], to: [u8], bag: [u8]) {
  claim if can_afford(from, to, bag) {
    every letter: u8 {
      to.count_of(letter) <= bag.count_of(letter) + from.count_of(letter)
    }
  }

  prove every script: List<Edit> {
    if turns(script, from, to) {
      every letter: u8 {
        to.count_of(letter) <= bill_for(script).count_of(letter) + from.count_of(letter)
      }
    }
  } by {
    pays_for_new_letters(script, from, to)
  }
}

// Of the shortest scripts that the bag can pay for, this is the one that takes the fewest letters.
pub fn cheapest_script(from: [u8], to: [u8], bag: [u8]) -> List<Edit>? {
  claim if result is some(chosen) {
    is_shortest(chosen, from, to) and can_pay(bag, bill_for(chosen))
  }

  // Nobody is refused, or charged more, while an equally short script would have done.
  claim every script: List<Edit> {
    if is_shortest(script, from, to) and can_pay(bag, bill_for(script)) {
      result is some(chosen) and bill_for(chosen).size <= bill_for(script).size
    }
  }

  affordable = shortest_scripts(from, to).filter(script => can_pay(bag, bill_for(script)))
  affordable.min_by(script => bill_for(script).size)
}

// The shortest script that the bag comes nearest to paying for, which explains a refusal.
pub fn nearest_script(from: [u8], to: [u8], bag: [u8]) -> List<Edit> {
  claim is_shortest(result, from, to)
  claim every script: List<Edit> {
    if is_shortest(script, from, to) {
      minus(bill_for(result), bag).size <= minus(bill_for(script), bag).size
    }
  }

  scripts = shortest_scripts(from, to)
  scripts.min_by(script => minus(bill_for(script), bag).size)
    else panic("there's always a shortest script")
}

// The fewest letters that the bag would need in order to pay for a shortest script.
pub fn shortfall(from: [u8], to: [u8], bag: [u8]) -> List<u8> {
  claim result.is_empty() == can_afford(from, to, bag)

  // These are just the letters that some shortest script lacks, and no other lacks fewer.
  claim any script: List<Edit> {
    is_shortest(script, from, to) and result == minus(bill_for(script), bag)
  }

  claim every script: List<Edit> {
    if is_shortest(script, from, to) { result.size <= minus(bill_for(script), bag).size }
  }

  minus(bill_for(nearest_script(from, to, bag)), bag)
}
