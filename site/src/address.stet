// Keeps the page's script in its address, so that a reload or a link shows the same trees.
import router
import url
import ./lesson/link { Link }

pub live current_link = Link.of(url.parse_query(router.url.cut('#').0.cut('?').1 else ""))

pub fn show(query: Str) {
  if @current_link.stays_for_mending(query) { return }

  written = Url.of_query("?{query}") else panic("a script is written as a query")
  router.replace("{written}")
}
