// Small parts that the bars and the dialogs share.
import icons { Icon }
import widgets/dialog
import ./puzzle { most_stars }

// In a narrow window, only its icon shows.
pub view Tool(label: Str, icon: icons.Drawing, tip: Str? = none, ...button) {
  <button class="tool ghost" aria-label={label} data-tip={tip else label} ...>
    <Icon name={icon}/>
    <span class="words">{label}</span>
  </button>
}

// Forced colors make them all one color, so they differ in shape too.
pub view Stars(count: Int) {
  <span class="stars" role="img" aria-label="{count} of {most_stars} stars">
    for star in 0..most_stars {
      if star < count { <span class="earned">"★"</span> } else { <span>"☆"</span> }
    }
  </span>
}

// A dialog with a heading and a button that closes it.
pub view Panel(title: Str, subtitle: Str = "", on.close, children: view()) {
  <dialog.Dialog class="panel" aria-label={title} on.close={on.close()}>
    <header>
      <hgroup>
        <h2>{title}</h2>
        if not subtitle.is_empty() { <p class="subtitle">{subtitle}</p> }
      </hgroup>
      <button class="ghost icon" aria-label="Close" on.click={on.close()}>
        <Icon name={icons.x}/>
      </button>
    </header>
    children()
  </dialog.Dialog>
}
