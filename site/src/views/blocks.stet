// The notice's blocks, each with its lines in both languages.
import icons { Icon }
import extra/sortable { Sortable }
import ../desk
import ../phrases { block_name, page_language, say }
import ../rules/notice { Block, BlockKind }
import ../rules/pair { Pair }
import ./pair_editor { PairEditor, focus_on }
import ./poster_view { icon_of }

pub view Blocks() {
  <section class="blocks" aria-label={say(:blocks)}>
    <div class="sides column-names" aria-hidden="true">
      <span lang="en">"English"</span>
      <span lang="ar" dir="rtl">"العربية"</span>
    </div>
    if desk.notice.blocks.is_empty() { <p class="empty">{say(:no_blocks)}</p> }
    <Sortable
      class="block-list"
      items={desk.notice.blocks}
      id={block => block.title.id}
      name={block => name_of(block)}
      label={say(:blocks)}
      by_handle_only={true}
      on.move={desk.apply(:move(value.id, value.before))}
    >
      view row(block) { <BlockEditor block={block}/> }
    </Sortable>
    <div class="add-block">
      <span class="muted">{say(:add_block)}</span>
      for kind in BlockKind.all {
        <button
          aria-label={say(:labeled(say(:add_block), block_name(kind)))}
          on.click={add_block(kind)}
        >
          <Icon name={icon_of(kind)}/>{block_name(kind)}
        </button>
      }
    </div>
  </section>
}

// A second block of a kind is numbered, as in "Schedule 2".
fn name_of(block: Block) -> Text {
  alike = desk.notice.blocks.filter(other => other.kind == block.kind)
  position = alike.find_where(other => other.title.id == block.title.id) else 0
  if position == 0 { block_name(block.kind) } else { "{block_name(block.kind)} {position + 1}" }
}

fn name_of_line(block: Block, line: Pair) -> Text {
  position = block.lines.find_where(other => other.id == line.id) else 0
  say(:line_of(name_of(block), position + 1))
}

// The focus goes to the first field that's empty, which is only the title in a heading.
fn add_block(kind: BlockKind) {
  desk.apply(:add_block(kind))
  added = desk.notice.blocks.last() else return
  if added.pairs().first_where(pair => pair.is_blank()) is some(pair) {
    focus_on(pair.id, page_language())
  }
}

fn add_line(block_id: Int) {
  id = desk.notice.next_id()
  desk.apply(:add_line(block_id))
  focus_on(id, page_language())
}

view BlockEditor(block: Block) {
  live name = name_of(block)

  <article class="block">
    <header>
      <h3><Icon name={icon_of(block.kind)}/>{@name}</h3>
      <button
        class="ghost small"
        aria-label={say(:labeled(say(:add_line), @name))}
        on.click={add_line(block.title.id)}
      >
        <Icon name={icons.plus}/>{say(:add_line)}
      </button>
      <RemoveButton id={block.title.id} name={@name} icon={icons.trash_2}/>
    </header>
    <div class="block-title">
      <PairEditor pair={block.title} name={say(:title_of(@name))} is_title={true}/>
    </div>
    <Sortable
      class="lines"
      items={block.lines}
      id={line => line.id}
      name={line => name_of_line(block, line)}
      label={say(:lines_of(@name))}
      by_handle_only={true}
      on.move={desk.apply(:move(value.id, value.before))}
    >
      view row(line) {
        <PairEditor pair={line} name={name_of_line(block, line)}/>
        <RemoveButton id={line.id} name={name_of_line(block, line)} icon={icons.x}/>
      }
    </Sortable>
  </article>
}

view RemoveButton(id: Int, name: Str, icon: icons.Drawing) {
  <button
    class="ghost icon small remove"
    aria-label={say(:remove(name))}
    on.click={desk.apply(:remove(id))}
  >
    <Icon name={icon}/>
  </button>
}
