// The top of a sheet: its title, and the button that closes it.
import icons { Icon }

pub view Heading(title: Str, on.close) {
  <header class="heading">
    <h2>{title}</h2>
    <button class="icon ghost" aria-label="Close" on.click={on.close()}>
      <Icon name={icons.x}/>
    </button>
  </header>
}
