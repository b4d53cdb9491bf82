import ./maps { Drawn, Kind }

test "a long bed just beyond the grazed ground is on the map, with the end of the dotted way" {
  kind = each(Kind.all)
  drawn = Drawn.new(Field.read(maps.strip_beyond_reach), kind)
  beans = drawn.shapes[0]
  expect drawn.has(beans[0].mix(beans[1], 0.5), inset: 20.0)
  if kind is :walk {
    expect drawn.end_of_way() is some(end) and drawn.has(end, inset: 20.0)
  }
}
