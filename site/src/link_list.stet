// The links that have been made, each with a button that separates its names.
import locale
import widgets/dialog
import widgets/toasts
import ../../src/links
import ../../src/local_names { ShownLink }

pub view LinkList(crop_id: Text, listed: [ShownLink]) {
  if listed.is_empty() { <p class="muted">"No names have been linked."</p> }
  <ul class="list scrolling">
    for link in listed { <LinkRow crop_id={crop_id} link={link}/> }
  </ul>
}

view LinkRow(crop_id: Text, link: ShownLink) {
  <li>
    <div>
      <span>"{link.name} is " <strong>{link.same_as}</strong></span>
      if not link.reason.is_blank() { <small>"“{link.reason}”"</small> }
      <small>"{link.curator}, {locale.moment_date(link.at)}"</small>
    </div>
    <button
      class="small"
      aria-label="Separate {link.name} from {link.same_as}"
      on.click={await separate(crop_id, link)}
    >
      "Separate"
    </button>
  </li>
}

fn separate(crop_id: Text, link: ShownLink) {
  is_sure = await dialog.confirm(
    "Separate {link.name} from {link.same_as}?",
    detail: "They'll be counted as if this link had never been made. Any other links stay.",
    accept: "Separate them",
  )
  if not is_sure { return }
  await Server.links.separate(crop_id, link.id)
  toasts.show("{link.name} and {link.same_as} are counted apart again.", kind: :success)
}
