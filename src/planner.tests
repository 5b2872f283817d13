// Finds a way through a town, for tests that need a whole walk. It keeps only the most promising
// chairs each minute, so its walk is a good one, and not always the best.
import ./chair { Chair, Move }
import ./grid { Direction, Point }
import ./night { Night, is_paddling, is_under_table }
import ./pose { Leg, Pose }
import ./town { Ground, Town }

const chairs_kept = 30

// `moves` lead to `chair` from the node at `parent`.
data Node { chair: Chair, parent: Size?, moves: List<Move> }

pub data Walk { moves: List<Move>, end: Chair }

// `goal` is either the surf or the ground under the table.
pub fn plan_walk(town: Town, start: Chair, goal: Ground, may_brace: Bool = true) -> Walk? {
  distances = distances_to(town, goal)
  var nodes: List<Node> = [Node { chair: start, parent: none, moves: [] }]
  var seen = Set<Pose>(), first = 0
  for _ in 0..night.night_minutes {
    var next = List<Node>()
    for index in first..nodes.size {
      for shifted in shifts(town, nodes[index].chair, index) {
        pose = shifted.chair.pose
        if (if goal is :surf { is_paddling(pose, town) } else { is_under_table(pose, town) }) {
          return Walk { moves: moves_to(nodes, shifted), end: shifted.chair }
        }

        if seen.has(pose) { continue }
        seen.add(pose)
        next.append(after_a_minute(town, shifted, may_brace))
      }
    }

    first = nodes.size
    nodes.append(most_promising(next.filter(node => not seen.has(node.chair.pose)), distances))
  }

  none
}

// Returns every chair that shifts alone can reach.
fn shifts(town: Town, start: Chair, parent: Size) -> List<Node> {
  var found: List<Node> = [Node { chair: start, parent, moves: [] }], index = 0
  while index < found.size {
    for direction in Direction.all {
      node = node_after(town, found[index], :shift(direction)) else continue
      if not found.any(other => other.chair == node.chair) { found.push(node) }
    }

    index += 1
  }

  found
}

fn after_a_minute(town: Town, from: Node, may_brace: Bool) -> List<Node> {
  var found = List<Node>()
  for move in [Move.lean, Move.hook] {
    if may_brace and node_after(town, from, move) is some(braced) { found.push(braced) }
  }

  for leg in Leg.all {
    up = node_after(town, from, :lift(leg)) else continue
    for cell in up.chair.footholds(town) {
      over = node_after(town, up, :swing(cell)) else panic("a foothold is out of reach")
      found.push(node_after(town, over, :place) else panic("a foothold doesn't hold"))
    }
  }

  found
}

fn node_after(town: Town, from: Node, move: Move) -> Node? {
  :stands(chair) = from.chair.attempt(town, move) else return none
  Node { chair, parent: from.parent, moves: from.moves + [move] }
}

// A brace gains no ground, so it's counted as worth a little.
fn most_promising(take nodes: List<Node>, distances: Map<Point, Int>) -> List<Node> {
  nodes.sort_by_int(node => {
    pose = node.chair.pose
    to_go = pose.feet.sum(foot => distances.get(foot.cell) else panic("a foot is cut off"))
    to_go - if pose.brace is none { 0 } else { 3 }
  })

  var kept = List<Node>()
  for node in nodes {
    if kept.size == chairs_kept { break }
    pose = node.chair.pose
    if not kept.any(
      other => other.chair.pose.feet == pose.feet and other.chair.pose.brace == pose.brace
    ) {
      kept.push(node)
    }
  }

  kept
}

fn distances_to(town: Town, goal: Ground) -> Map<Point, Int> {
  var queue = town.cells_of(goal), index = 0
  var distances = Map.of(queue, cell => (cell, 0))
  while index < queue.size {
    for direction in Direction.all {
      cell = queue[index].plus(direction.step)
      if distances.has(cell) or town.ground(cell).is_solid or town.ground(cell) is :water {
        continue
      }

      distances[cell] = (distances.get(queue[index]) else panic("it was queued with one")) + 1
      queue.push(cell)
    }

    index += 1
  }

  distances
}

fn moves_to(nodes: [Node], last: Node) -> List<Move> {
  var moves = copy last.moves, parent = last.parent
  while parent is some(index) {
    moves = nodes[index].moves + moves
    parent = nodes[index].parent
  }

  moves
}

// Returns the moves for a whole night: to the sea, and back under the table.
pub fn plan_night(town: Town) -> List<Move> {
  out = plan_walk(town, Night.new(town).chair, :surf) else panic("there's no way to the sea")
  back = plan_walk(town, out.end, :under_table) else panic("there's no way home")
  out.moves + back.moves
}

// Returns every chair that shifts and braces alone can reach.
pub fn adjusted(start: Chair, town: Town) -> List<Chair> {
  var found: List<Chair> = [start], index = 0
  while index < found.size {
    for move in Direction.all.map(direction => Move.shift(direction)) + [:lean, :hook] {
      if found[index].attempt(town, move) is :stands(next) { found.push_unique(next) }
    }

    index += 1
  }

  found
}
