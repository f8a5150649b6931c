import ./dialogue { Place }

const count = 5

// Message n leads to `targets[n]`. A target of `count` stands for no [goto].
fn linked(targets: [Int]) -> List<Message> {
  List.filled_by(count, at => {
    goto = Goto { id: "m{targets[at]}", place: Place { line: 1, column: 1 } }
    Message {
      id: "m{at}",
      words: [],
      options: [],
      goto: if targets[at] < count { goto } else { none },
    }
  })
}

fn comes_back(targets: [Int], start: Int) -> Bool {
  var at = start
  for _ in 0..count {
    at = targets.get(at) else return false
    if at == start { return true }
  }

  false
}

test "however five messages are linked, the circles have just those that lead back to themselves" {
  for code in 0..(count + 1).pow(count) {
    targets = List.filled_by(count, at => code / (count + 1).pow(at) % (count + 1))
    found = circles(linked(targets))
    for at in 0..count {
      expect found.count(circle => circle.has(at)) == if comes_back(targets, at) { 1 } else { 0 }
    }

    for circle in found {
      expect circle.map(at => targets[at]) == circle[1..] + [circle[0]]
    }
  }
}
