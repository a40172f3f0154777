import icons { Icon }
import ../rules/chore { Kind }

table drawing_of(kind: Kind) -> icons.Drawing {
  :person  => icons.heart_handshake
  :animals => icons.paw_print
  :seed    => icons.wheat
  :papers  => icons.file_text
  :tools   => icons.wrench
  :goods   => icons.package
}

pub view KindIcon(kind: Kind) {
  <span class="kind kind-{kind.name}"><Icon name={drawing_of(kind)}/></span>
}
