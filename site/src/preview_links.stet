// A link to each relative's preview, with how many of the items they can read today.
import avatar { Avatar }
import ./readership { Readership }

pub view PreviewLinks(readership: Readership) {
  live total = readership.items.size

  <nav class="row previews" aria-label="Previews">
    if readership.shares.is_empty() {
      <span class="muted">"Only you can read it so far."</span>
      <a href="/family">"Add your relatives"</a>
    } else {
      <span class="muted">"Preview as"</span>
    }
    for share in readership.shares {
      <a class="person" href="/preview/{share.id}" aria-label="Preview as {share.name}">
        <Avatar name={share.name}/>
        <b>{share.name}</b>
        <small class="muted">"{share.visible_ids.size} of {@total}"</small>
      </a>
    }
  </nav>
}
