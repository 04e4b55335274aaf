// The routes for word banks.
import json { Json }
import server/http { Created, Reply, Request, Response, SignedIn }
import server/verbs { Verbs }
import ./state { Bank, Name, database }

pub fn add_routes(edit router: http.Router<Text>) { router.write("POST /banks", create) }

data NewBank is Json { name: Name }
data BankView is Json { id: Text, name: Text }

fn create(caller: SignedIn<Text>, request: Request, new: NewBank) -> Response {
  database.write(request, caller, (state, tx) => {
    id = tx.new_id()
    state.banks.insert(id, Bank { name: new.name, owner: tx.user_id })
    Created(BankView { id, name: new.name }).respond()
  })
}
