import ./helpers

// What the line says as Feng Bao is held over a spot.
fn forecast_at(x: Int, y: Int) -> Text {
  loners = [(1500, 400), (1600, 400), (1550, 480)]
  village = Village.of_scroll(helpers.scroll_at(helpers.couples + loners))
  forecast(village, 1, Spot { x, y })
    .map(part => match part {
      :words(words) => words
      :person(number) => village.villagers[number].name()
    })
    .join("")
}

test forecast_at {
  380, 400  => "Feng Bao would stay in the Feng family."
  381, 400  => "Feng Bao would be alone."
  1000, 400 => "Feng Bao would join the Jiang family."
  1450, 400 => "Feng Bao would start a family with En."
  1550, 380 => "Feng Bao would start a family with En and Fei."
  1550, 420 => "Feng Bao would start a family with En, Fei and Guang."
}
