const sheet: [u8] = embed "../layouts.css"

fn ems(pixels: Int) -> Text { "{F64(pixels) / 16.0}em" }

test "the limits are the style sheet's" {
  for line in [
    "@media (max-width: {ems(narrow_up_to_width)}) \{",
    "@media (max-width: {narrow_up_to_width}px) \{",
    "@media (max-height: {ems(sideways_up_to_height)}) and (min-width: {ems(sideways_from_width)}) \{",
    "--least: {least_picture}px;",
    "\{ --least: {least_picture_in_sideways_play}px }",
  ] {
    expect sheet.contains(line)
  }
}

test room_between_bars {
  700, 800, false => 600
  699, 800, false => 550
  700, 800, true  => 552
  560, 500, false => 365
  560, 501, false => 251
  559, 400, false => 220
  560, 200, false => 150
  560, 200, true  => 220
}
