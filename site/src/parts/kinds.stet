// Each kind of warning has an icon as well as a color.
import icons { Icon }
import ../rules/warning { Kind }

pub view KindIcon(kind: Kind) {
  match kind {
    :missing => <Icon name={icons.file_x}/>
    :stale => <Icon name={icons.hourglass}/>
    :overwritten => <Icon name={icons.files}/>
    :collision => <Icon name={icons.merge}/>
  }
}

pub view KindBadge(kind: Kind) {
  <span class="kind-badge" data-kind={kind.name}><KindIcon kind={kind}/>{kind.label}</span>
}
