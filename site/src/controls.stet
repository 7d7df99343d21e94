// Small parts that the bars and the dialogs share.
import icons { Icon }
import ./puzzle { most_stars }

// In a narrow window, only its icon shows.
pub view Tool(label: Str, icon: icons.Drawing, ...button) {
  <button class="ghost" aria-label={label} ...>
    <Icon name={icon}/>
    <span class="words">{label}</span>
  </button>
}

pub view Stars(count: Int) {
  <span class="stars" role="img" aria-label="{count} of {most_stars} stars">
    for star in 0..most_stars { <span class.earned={star < count}>"★"</span> }
  </span>
}
