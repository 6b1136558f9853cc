// The tour operators that the hotel has contracts with.
import error
import json { Json }
import sql { Row }
import server/db { Page, Tx }
import server/http { Created }
import server/owned
import server/row_ids { Id }
import server/verbs { Verbs }
import ./access { Manager, Operators, User }
import ./inputs { NoQuery }

pub fn add_routes(edit router: access.Router) {
  router.change("POST /operators", add_operator)
  router.query("GET /operators", list_operators)
  router.query("GET /operators/:id", find)
}

type Name = Text where 1 <= it.char_count() <= 100

type Currency = Text
  where it.size == 3 and it.bytes.all(letter => letter is 'A'..='Z'),
    "must be three capital letters, such as EUR"

data NewOperator is Json { name: Name, currency: Currency }

// All of an operator's prices and invoices are in its currency.
pub data Operator is Json, Row { id: Id<Operators>, name: Text, currency: Text }

fn add_operator(manager: Manager, edit tx: Tx, new: NewOperator, _: NoQuery) -> Created<Operator> {
  operators = manager.writing(edit tx).operators()
  added = tx.execute_one<Operator>("""
    insert into {operators} (name, currency) values ({new.name}, {new.currency})
    on conflict (name) do nothing returning *
    """)

  Created(added else fail error.conflict("another operator has that name", code: "name_taken"))
}

fn list_operators(user: User, edit tx: Tx, paging: owned.Wanted<500>) -> Page<Operator> {
  tx.page<Operator>(user.operators(), "id", paging.page())
}

// Fails with 404 unless the user may see this operator.
pub fn find(user: User, edit tx: Tx, id: Int) -> Operator {
  error.found(tx.find<Operator>(user.operators(), id))
}
