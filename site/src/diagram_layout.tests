import ../../share/curriculum { diamond, linked }

fn uneven(curriculum: Curriculum) -> Layout {
  lay_out(curriculum, Map.of(curriculum.skills, skill => (skill.id, 60 + skill.id * 10)))
}

test "a diamond of skills is drawn as one" {
  layout = lay_out(diamond(), Map.of([1, 2, 3, 4], id => (id, 56)))
  expect layout.nodes.map(node => (node.middle, node.top))
    == [(0, 182), (-104, 98), (104, 98), (0, 14)]
  expect layout.lines.map(line => (line.earlier, line.later)) == [(1, 2), (1, 3), (2, 4), (3, 4)]
}

// Whether any of the rectangle with these corners is inside the node.
fn touches(node: Node, a: Point, b: Point) -> Bool {
  max(a.x, b.x) > node.middle - node_width / 2
    and min(a.x, b.x) < node.middle + node_width / 2
    and max(a.y, b.y) > node.top
    and min(a.y, b.y) < node.top + node.height
}

test "nodes are inside the picture, and never overlap" (links: List<(u8, u8)>) {
  layout = uneven(linked(links))
  for node in layout.nodes {
    top_left = Point { x: node.middle - node_width / 2, y: node.top }
    bottom_right = Point { x: node.middle + node_width / 2, y: node.top + node.height }
    expect layout.nodes.count(other => touches(other, top_left, bottom_right)) == 1
    expect top_left.x >= -layout.width / 2 and bottom_right.x <= layout.width / 2
    expect top_left.y >= 0 and bottom_right.y <= layout.height
  }
}

test "a line climbs from one of its skills to the other, and never goes behind a node" (
  links: List<(u8, u8)>,
) {
  layout = uneven(linked(links))
  for line in layout.lines {
    (earlier, later) = (layout.nodes[line.earlier], layout.nodes[line.later])
    expect line.points.first() == Point { x: earlier.middle, y: earlier.top }
    expect line.points.last() == Point { x: later.middle, y: later.top + later.height }
    for i in 1..line.points.size {
      expect line.points[i].y <= line.points[i - 1].y
      expect not layout.nodes.any(node => touches(node, line.points[i - 1], line.points[i]))
    }
  }
}
