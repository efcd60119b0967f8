// The field guide, which says how often each stage of sleep gives each sign.
import fields
import extra/data_table
import ./art/glyphs { SignGlyph }
import ./sleep { Sign, Stage, sleeping_stages }

pub data Entry { sign: Sign }
pub Entry is fields.Fields

const entries = Sign.all.map(sign => Entry { sign })

fn columns() -> List<data_table.Column> {
  var all: List<data_table.Column> = [data_table.column("sign", "Sign", sortable: false)]
  for stage in sleeping_stages {
    all.push(data_table.column(stage.name, stage.label, sortable: false, has_data: false))
  }

  all
}

pub view FieldGuide(latest: Sign?) {
  live table = data_table.table(entries, entry => entry.sign.name, columns())

  <section class="panel guide">
    <h2>"Field guide " <span class="note">"How often each stage gives a sign"</span></h2>
    <data_table.Table table={@table} label="Field guide" cards={false} class="compact">
      view cell(entry, field) {
        if Stage.from_name(field) is some(stage) {
          chance = entry.sign.chance(stage)
          <span class="often {stage.name}" style.background-size="{chance * 2}% 100%">
            "{chance}%"
          </span>
        } else {
          <span class="sign" class.latest={entry.sign == latest}>
            <SignGlyph sign={entry.sign}/>{entry.sign.label}
          </span>
        }
      }
    </data_table.Table>
  </section>
}
