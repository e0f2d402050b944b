import ./pairs { pairs_of }
import ./puzzle { built_in }

test "no two keys overlap, from the shortest target to one with 24 different letters" {
  nodes = nodes_for(each("I", "THE CAT SAT", "ABCDEFGHIJKLMNOPQRSTUVWX"))
  expect nodes.size == 27
  for later, a in nodes {
    for b in nodes[..later] {
      expect a.center.distance_to(b.center) > radius_of(a.ring) + radius_of(b.ring)
    }
  }
}

test "every arrow runs from its first key to its second, inside the drawing" {
  nodes = nodes_for("THE QUICK BROWN FOX")
  for from in nodes {
    for to in nodes[1..] {
      curve = curve_for(Pair { from: from.letter, to: to.letter }, nodes)
      expect (curve.at(0.0).distance_to(from.center) - radius_of(from.ring)).abs() < 0.1
      expect (curve.at(1.0).distance_to(to.center) - radius_of(to.ring)).abs() < 2.1
      expect room_round(curve, []) > 0.0
    }
  }
}

test "no arrow of a built-in target's route passes under another key" {
  for puzzle in built_in() {
    nodes = nodes_for(puzzle.target())
    for pair in pairs_of(puzzle.target()) {
      others = nodes.filter(node => node.letter != pair.from and node.letter != pair.to)
      expect room_round(curve_for(pair, nodes), others) > 0.0
    }
  }
}

test "no doubled letter's loop runs into another key" {
  for puzzle in built_in() {
    nodes = nodes_for(puzzle.target())
    for node in nodes[1..] {
      curve = curve_for(Pair { from: node.letter, to: node.letter }, nodes)
      expect room_round(curve, nodes.filter(other => other != node)) > 0.0
    }
  }
}
