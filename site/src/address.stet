// The page's address, which is a link to a design if it has "?design=" in it.
import browser { window }
import router
import widgets/toasts
import ./design { Design }
import ./link

// The design that the address is a link to, if any. She's told if the link is damaged.
pub fn read_link() -> Design? {
  design = link.read(try router.query("design"))
  if design is none {
    toasts.show("That link is damaged, so its design can't be shown.", kind: :error, duration: 0s)
  }

  design
}

// Once she has moved on from a link, it mustn't bring its own design back at the next reload.
pub fn drop_link() {
  if router.query("design") is not none { router.replace("/") }
}

pub fn show_link(design: Design) { router.replace("/?design={link.write(design)}") }

pub fn link_to(design: Design) -> Text {
  here = window.location
  "{here.origin}{here.pathname}?design={link.write(design)}"
}
