// Says that the page shows the past, and leads through it and back.
import icons { Icon }
import ../looking
import ../rules/telling { Look }
import ../words/entries { entry_title, telling_title }

pub view Banner(look: Look) {
  <section id="banner" class="banner" aria-label="Looking back" tabindex="-1">
    <p role="status">
      <small>"Looking back"</small>
      " "
      <b>"{telling_title(look.telling)}: {entry_title(look.game())}"</b>
    </p>
    <Arrow look={look} offset={-1} label="Previous entry"><Icon name={icons.chevron_left}/></Arrow>
    <Arrow look={look} offset={1} label="Next entry"><Icon name={icons.chevron_right}/></Arrow>
    <button class="primary small" on.click={looking.back_to_present()}>
      "Back to the present"
    </button>
  </section>
}

// It isn't `disabled` at the first or last entry, which would take the focus away from it.
view Arrow(look: Look, offset: Int, label: Str, children: view()) {
  <button
    class="icon small"
    aria-label={label}
    data-tip={label}
    aria-disabled={not look.can_move_by(offset)}
    on.click={looking.move_by(offset)}
  >
    children()
  </button>
}
