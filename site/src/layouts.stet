// How much of a window the bars leave for the picture. site/layouts.css lists the layouts, and this
// follows them roughly, for text of the usual size. If it's out, the picture is only a little
// smaller.

// These are in pixels. They repeat the style sheet's, and layouts.tests checks that they agree.
const narrow_up_to_width = 699
const sideways_up_to_height = 500
const sideways_from_width = 560
const least_picture = 220
const least_picture_in_sideways_play = 150

// These are guesses at the height of the top bar and the dock together.
const usual_bars = 200
const narrow_bars = 250
const sideways_bars = 135
const workshops_extra_row = 48

pub fn room_between_bars(window_width: Int, window_height: Int, is_workshop: Bool) -> Int {
  height = window_height - (if is_workshop { workshops_extra_row } else { 0 })
  if height <= sideways_up_to_height and window_width >= sideways_from_width {
    least = if is_workshop { least_picture } else { least_picture_in_sideways_play }
    return max(height - sideways_bars, least)
  }

  bars = if window_width <= narrow_up_to_width { narrow_bars } else { usual_bars }
  max(height - bars, least_picture)
}
