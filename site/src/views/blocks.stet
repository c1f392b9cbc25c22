// The notice's blocks, each with its lines in both languages.
import icons { Icon }
import ../desk
import ../phrases { block_name, say }
import ../rules/notice { Block }
import ./pair_editor { PairEditor }
import ./poster_view { icon_of }

pub view Blocks() {
  <section class="blocks" aria-label={say(:blocks)}>
    <div class="sides column-names" aria-hidden="true">
      <span lang="en">"English"</span>
      <span lang="ar" dir="rtl">"العربية"</span>
    </div>
    for block in desk.notice.blocks key block.title.id { <BlockEditor block={block}/> }
  </section>
}

// A second block of a kind is numbered, as in "Schedule 2".
fn name_of(block: Block) -> Text {
  alike = desk.notice.blocks.filter(other => other.kind == block.kind)
  position = alike.find_where(other => other.title.id == block.title.id) else 0
  if position == 0 { block_name(block.kind) } else { "{block_name(block.kind)} {position + 1}" }
}

view BlockEditor(block: Block) {
  live name = name_of(block)

  <article class="block">
    <header>
      <h3><Icon name={icon_of(block.kind)}/>{@name}</h3>
    </header>
    <div class="block-title"><PairEditor pair={block.title} name={say(:title_of(@name))}/></div>
    for at, line in block.lines key line.id {
      <PairEditor pair={line} name={say(:line_of(@name, at + 1))}/>
    }
  </article>
}
