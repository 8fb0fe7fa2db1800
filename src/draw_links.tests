import ./svg { read_svg }

test "a stretch that branches share is drawn once, by the gravest of them" {
  to = [0, 200, 300, 400].map(x => Point { x, y: 0 })
  route = Route { from: Point { x: 100, y: 0 }, to, left: 0, right: 400, lane_y: 50, tag_x: 150 }
  link = read_svg(
    draw_link(
      link_tags(1, false, 150, 50),
      dot(route.from),
      :needs,
      RuleBlame { branches: [:suspected, :innocent, :forbids, :forces] },
      route,
    ).xml()
  )
  expect link.children.map(branch => (branch.classes[2], branch.one("wire").attribute("d"))) == [
    ("innocent", "M193 50q7 0 7 -7V3"),
    ("suspected", "M100 43q0 7 -7 7H7q-7 0 -7 -7V3"),
    ("forces", "M293 50H393q7 0 7 -7V3"),
    ("forbids", "M100 0V43q0 7 7 7H293q7 0 7 -7V3"),
  ]

  expect link.children.map(branch => branch.words()) == ["", "", "", "1"]
}
