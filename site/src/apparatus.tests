import test_tabs { wait }
import ./helpers { angle_of, number_in, on_sheet, open_page, place_of, transform_of }

with test_tabs

test "each arm reaches from the old axle to its planet" {
  tab = open_page()
  wait(17s)
  axle = place_of(tab, "#apparatus")
  expect axle == place_of(tab, "#axle")
  for planet in ["cinder", "bombast", "rime"] {
    angle = angle_of(tab, ".arm[data-planet={planet}]").to_radians()
    length = number_in(tab, ".arm[data-planet={planet}] .rod", "width")
    place = place_of(tab, on_sheet(planet))
    expect place.x.is_near(axle.x + length * angle.cos(), 0.1)
    expect place.y.is_near(axle.y + length * angle.sin(), 0.1)
  }
}

test "an arm's wheel on the axle turns with it" {
  tab = open_page()
  for _ in 0..3 {
    wait(1s)
    [_, _, wheel] = transform_of(tab, ".train[data-planet=rime] > :first-child")
      else panic("a wheel is moved, and then turned")
    bearing = angle_of(tab, ".train[data-planet=rime]")
    arm = angle_of(tab, ".arm[data-planet=rime]")
    expect (bearing + wheel).floor_mod(360.0).is_near(arm, 0.02)
  }
}
