// Divides whole people in proportion to areas.

// Rounds each share down, and gives the people left over, one each, to the shares with the largest
// fractions. Between equal fractions, the earlier one comes first.
pub fn apportion(people: Size, areas: [Size]) -> List<Int> {
  require areas.sum() > 0
  spec total = areas.sum()
  claim result.size == areas.size and result.sum() == people
  claim every i, area in areas { (result[i] * total - people * area).abs() < total }
  claim every up, a in areas {
    every down, b in areas {
      if result[up] * total > people * a and result[down] * total <= people * b {
        (people * a % total, down) > (people * b % total, up)
      }
    }
  }

  // What each share is still owed is counted in parts, of which `whole` make a person.
  whole = areas.sum()
  var given = List<Int>(), owed = List<Int>()
  for i, area in areas {
    invariant given.sum() * whole + owed.sum() == people * areas[..i].sum()
    invariant given.size == owed.size == i and owed.sum() >= 0
    invariant every j in 0..i {
      owed[j] == people * areas[j] % whole and given[j] * whole + owed[j] == people * areas[j]
    }

    given.push(people * area / whole)
    owed.push(people * area % whole)
  }

  while given.sum() < people {
    invariant given.sum() * whole + owed.sum() == people * whole
    invariant given.size == owed.size == areas.size and given.sum() <= people
    invariant every i, area in areas { given[i] * whole + owed[i] == people * area }
    invariant every i, area in areas {
      owed[i] > -whole and people * area % whole == owed[i] + if owed[i] < 0 { whole } else { 0 }
    }

    invariant every up, a in owed {
      every down, b in owed {
        if a < 0 <= b { (a + whole, down) > (b, up) }
      }
    }

    next = first_largest(owed)
    given[next] += 1
    owed[next] -= whole
  }

  given
}

fn first_largest(numbers: [Int]) -> Size {
  require numbers.sum() > 0
  claim result < numbers.size and numbers[result] > 0
  claim every i, number in numbers { (number, result) <= (numbers[result], i) }

  var best: Size = 0
  for i, number in numbers {
    if number > numbers[best] { best = i }
  }

  best
}
