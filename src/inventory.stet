// The routes for the inventory: curves, treatments and segments.
import json { Json }
import server/db { Tx }
import server/http { SignedIn, WithSlashes }
import server/verbs { Verbs }
import ./access
import ./names
import ./pavement { ConditionsByAge }

pub fn add_routes(edit router: http.Router<Text>) {
  router.change("PUT /curves/:pavement_type*", put_curve)
}

// ## Curves

data CurveBody is Json { conditions: ConditionsByAge }

fn put_curve(_: SignedIn<Text>, edit tx: Tx, pavement_type: WithSlashes, body: CurveBody) {
  name = names.from_path(pavement_type)
  tx.execute("""
    insert into {access.curves()} (pavement_type, conditions) values ({name}, {body.conditions}::int[])
    on conflict (pavement_type) do update set conditions = excluded.conditions
    """)
}
