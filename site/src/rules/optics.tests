test "halfway to the lamp, everything about the shadow is doubled" {
  shadow = Place { across: -100_000, up: 150_000, depth: 500 }.shadow()
  expect shadow.feet == Point { x: 550, y: 550 }
  expect shadow.body() == Rect { left: 500, top: 350, right: 600, bottom: 550 }
  expect shadow.blur == 40
}

test "a puppet that's drawn straight back throws its shadow farther from the middle" {
  expect Place { across: 100_000, up: 0, depth: 800 }.shadow().feet.x == 875
  expect Place { across: 100_000, up: 0, depth: 250 }.shadow().feet.x == 1150
}

test "the shadow is small and sharp by the cloth, and huge and misty by the lamp" {
  feet = Point { x: 300, y: 540 }
  shadows = [800, 350, 250].map(depth => Place.behind(feet, depth).shadow())
  expect shadows.map(shadow => shadow.height) == [125, 285, 400]
  expect shadows.map(shadow => shadow.focus()) == [:sharp, :soft, :misty]
  expect shadows.all(shadow => shadow.feet == feet)
}
