// The homeowner's bill, to show, print or send.
import fields
import icons { Icon }
import extra/data_table
import widgets/toasts
import ./bill { Charge, Usd }
import ./diagram { Drawing, Surface }
import ./roof { letter }
import ./section { Lumber }
import ./state
import ./words

pub live charges = bill.charges(state.tally.sections, state.job.prices)
live lines = @charges.map(charge => line_for(charge))

data Line { section: Text, mark: Text, board: Text, replaced: Text, price: Usd }
pub Line is fields.Fields

fn line_for(charge: Charge) -> Line {
  mark = words.board_mark(charge.section, charge.board)
  Line {
    section: "{letter(charge.section)}: {state.layout.facets[charge.section].name}",
    mark,
    board: "{mark} {charge.lumber.label}",
    replaced: words.dated(charge.replaced_at),
    price: charge.price,
  }
}

pub view BillScreen() {
  <div class="two-panes">
    <article class="box paper">
      <hgroup><h2>"Extra repairs"</h2><p>"Rotten wood replaced at {state.job.title}"</p></hgroup>
      <div class="on-screen"><Lines/></div>
      <div class="on-paper"><PrintedLines/></div>
      <p class="total">
        <span>"Total for {@charges.size.with_noun("board", "boards")} "</span>
        <b>{words.money(bill.total(@charges))}</b>
      </p>
      <StillToCome/>
      <RepairMap/>
    </article>
    <div class="box aside">
      <h2>"Price of each board"</h2>
      <p class="muted">"Include the labor. A change applies to the whole bill."</p>
      if state.is_sample {
        <p class="sample-note">"Prices that you set on the sample don't go on to a real job."</p>
      }
      for lumber in Lumber.all { <PriceField lumber={lumber}/> }
      <button class="primary" on.click={Window.print()}>
        <Icon name={icons.printer}/>"Print the bill"
      </button>
      <button on.click={await copy_bill()}>
        <Icon name={icons.message_square_text}/>"Copy as a message"
      </button>
    </div>
  </div>
}

const no_boards = "No boards have been replaced."

live columns = [
  data_table.column("section", "Section", hidden: true),
  data_table.column("board", "Board", sortable: false),
  data_table.column("price", "Price", sortable: false, width: 110, numeric: true),
]

view Lines() {
  live table = data_table.table(@lines, line => line.mark, @columns, is_paged: false)

  <data_table.GroupedTable
    table={@table}
    label="Boards"
    group_by="section"
    cards={false}
    empty={no_boards}
    cell={Cell}
    subtotal={Subtotal}
  />
}

// The screen's table leaves out rows that are folded or out of view, and this one draws them all.
view PrintedLines() {
  live table = data_table.table(@lines, line => line.mark, @columns, is_paged: false)
  live grouped = data_table.grouping(@table, "section")

  <data_table.Table table={@table} label="Boards" cards={false} empty={no_boards}>
    view body() {
      for index, line in @grouped.lines key @grouped.key_of(line) {
        match line {
          :heading(number) => if @grouped.groups.get(number) is some(group) {
            <data_table.GroupRow table={@table} index={index} group={group} subtotal={Subtotal}/>
          }
          :row(position) => if @table.row_at(position) is some(row) {
            <data_table.TableRow table={@table} index={index} row={row} cell={Cell}/>
          }
        }
      }
    }
  </data_table.Table>
}

view Cell(line: Line, field: Text) {
  if field == "price" {
    {words.money(line.price)}
  } else {
    "{line.board} "
    <small class="when muted">{line.replaced}</small>
  }
}

view Subtotal(group: data_table.Group, field: Text) {
  if field == "price" {
    {words.money(@lines.filter(line => line.section == group.name).sum(line => line.price))}
  }
}

view StillToCome() {
  rotten = state.tally.sections.flat_map(section => section.boards.filter(it => it.is_rotten()))

  if rotten.is_empty() { return }

  cost = words.money(rotten.sum(board => Usd(state.job.prices.of(board.lumber))))

  <p class="to-come muted">
    "Not billed yet: {rotten.size.with_noun("rotten board", "rotten boards")} still to replace, for {cost}."
  </p>
}

// The letters mean nothing to a homeowner without a picture.
view RepairMap() {
  <figure class="map">
    <Drawing layout={state.layout}>
      view shapes() {
        for i, facet in state.layout.facets key i {
          is_billed = @charges.any(charge => charge.section == i)
          <Surface facet={facet} stage={if is_billed { :repaired } else { :old_roof }}/>
        }
      }
      view label(i) {
        count = @charges.count(charge => charge.section == i)
        if count > 0 { <b>"{letter(i)} ×{count}"</b> }
      }
    </Drawing>
    <figcaption>"Where the new boards went, with the street at the bottom."</figcaption>
  </figure>
}

view PriceField(lumber: Lumber) {
  <label>
    "{lumber.label}, $"
    <input
      inputmode="decimal"
      value={state.job.prices.of(lumber)}
      on.change={state.set_price(lumber, value)}
    />
  </label>
}

fn copy_bill() {
  var message = "Extra repairs at {state.job.title}\n"
  for line in @lines {
    message += "{line.board} ({line.section}): {words.money(line.price)}\n"
  }

  message += "Total: {words.money(bill.total(@charges))}"
  if await Clipboard.write(message) {
    toasts.show("Copied.", kind: :success)
  } else {
    toasts.show("This browser wouldn't copy it.", kind: :error)
  }
}
