// The open screen is kept in the address, so that Back and a reload work.
import router

pub table Screen | label: Str {
  home           | "Your home"
  programs       | "Programs"
  compare        | "Compare"
  checklist      | "Checklist"
}

pub live screen = Screen.from_name(router.query("screen") else "") else :home

pub fn open(next: Screen) {
  if next != @screen { router.push("?screen={next.name}") }
  Window.scroll_to("top")
}
