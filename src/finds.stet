// Clerks record the bottles that they find. Each bottle and each case gets a number for its tag.
import error
import json { Json }
import sql { Row }
import server/db { Tx }
import server/http { Created }
import server/row
import server/verbs { Verbs }
import ./access { Clerk }
import ./fields { Note, max_bottles_moved }

pub fn add_routes(edit router: http.Router<Text>) {
  router.change("POST /estates/:estate_id/finds", record_find)
}

type Count = Int where 0 <= it <= max_bottles_moved
type CaseSize = Int where 2 <= it <= max_bottles_moved

// `cases` has the number of bottles in each.
data NewFind is Json { wine_id: Int, cases: List<CaseSize> = [], loose: Count = 0, note: Note = "" }

data Case is Json { case_number: Int, bottles: List<Int> }
data Find is Json { id: Int, cases: List<Case>, loose: List<Int> }

// The last numbers that the estate has given out. None is ever used again.
data Counters is Row { last_bottle: Int, last_case: Int }

data NewBottle is Row { number: Int, wine_id: Int, case_number: Int? }

fn record_find(clerk: Clerk, edit tx: Tx, new: NewFind) -> Created<Find> {
  count = new.cases.sum() + new.loose
  error.check(1 <= count <= max_bottles_moved, "a find has 1 to {max_bottles_moved} bottles")
  if not clerk.steward().has_wine(edit tx, new.wine_id) {
    fail error.not_found("the estate has no such wine")
  }

  known = row.required(tx.one<Int>("select count(*) from {clerk.bottles()}"))
  fields.check_quota(known + count, fields.max_bottles, "bottles")

  used = row.required(tx.execute_one<Counters>("""
    update {clerk.counters()}
    set last_bottle = last_bottle + {count}, last_case = last_case + {new.cases.size}
    returning last_bottle - {count} as last_bottle, last_case - {new.cases.size} as last_case
    """))
  bottles = number_bottles(new, used)
  _ = tx.insert_all(clerk.bottles(), bottles)

  numbers = bottles.map(bottle => bottle.number)
  id = row.required(tx.execute_one<Int>("""
    insert into {clerk.movements()} (kind, bottles, wine_id, note, recorded_by)
    values ('found', {numbers}::bigint[], {new.wine_id}, {new.note}, {clerk.account_id})
    returning id
    """))
  Created(describe(id, bottles))
}

fn number_bottles(find: NewFind, used: Counters) -> List<NewBottle> {
  var cases = List<Int?>()
  for i, size in find.cases { cases.grow_by(size, used.last_case + 1 + i) }
  cases.grow_by(find.loose, none)
  List.filled_by(cases.size, i => {
    NewBottle { number: used.last_bottle + 1 + i, wine_id: find.wine_id, case_number: cases[i] }
  })
}

fn describe(id: Int, bottles: [NewBottle]) -> Find {
  var find = Find { id, cases: [], loose: [] }
  for group in bottles.chunks_by(bottle => bottle.case_number) {
    numbers = group.map(bottle => bottle.number)
    match group[0].case_number {
      some(case_number) => find.cases.push(Case { case_number, bottles: numbers })
      none => find.loose = numbers
    }
  }

  find
}
