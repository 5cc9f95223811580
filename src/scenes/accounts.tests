// Adding accounts, and the names that they may have.
import error
import tasks
import server/scenarios { start }
import server/test_db
import ../access { Role }
import ../main
import ./actions { is_name_taken, request_account }
import ./bodies { account_body }
import ./harness { admin, run_sql, send_at_once, wait_until_serving, with_server, with_server_on }

with main

test "a new account can't have exactly the name of another" {
  with_server(() => {
    expect request_account("Tom").status() == 201
    for role in Role.all { expect is_name_taken(request_account("Tom", role)) }
    expect is_name_taken(request_account("admin"))
    for name in ["tom", "Tom Lee"] { expect request_account(name).status() == 201 }
  })
}

test "a new account's name has 1 to 100 printable characters, with no space at either end" {
  with_server(() => {
    for name in [
      " Tom",
      "Tom ",
      "Tom\u{a0}",
      "   ",
      "Tom\nLee",
      "T\u{202e}mo",
      "",
      "é".repeat(101),
    ] {
      refused = request_account(name)
      expect refused.status() == 400 and refused.text_at("field") == "name"
    }

    for name in ["T", "é".repeat(100), "𠮷".repeat(100)] {
      expect request_account(name).status() == 201
    }
  })
}

test "of ten requests at once for one name, one gets it" {
  set_time_limit(5m)
  with_server(() => {
    replies =
      send_at_once(List.filled(10, admin().new_request("POST", "/accounts", account_body("Ann"))))
    expect replies.count(reply => reply.status() == 201) == 1
    expect replies.count(reply => is_name_taken(reply)) == 9
  })
}

// Names are made of few pieces, so that they often clash.
table Piece    | text: Str  | is_space: Bool | is_printable: Bool {
  empty        | ""         | false          | true
  capital      | "T"        | false          | true
  small        | "t"        | false          | true
  first_admins | "admin"    | false          | true
  space        | " "        | true           | true
  wide_space   | "\u{3000}" | true           | true
  escape       | "\u{1b}"   | false          | false
}

fn spelled(pieces: [Piece]) -> Text { pieces.map(piece => piece.text).join("") }

fn is_fit_name(pieces: [Piece]) -> Bool {
  seen = pieces.filter(piece => piece != :empty)
  not seen.is_empty()
    and seen.all(piece => piece.is_printable)
    and not (seen[0].is_space or seen[seen.size - 1].is_space)
}

// Each round's requests are sent at once, for its own names and for one that an old account has.
test "every new account's name is fit to read and its own, whatever names were there before" (
  old_names: [[Piece; 2]; 4],
  rounds: [[[Piece; 3]; 3]; 4],
) {
  set_time_limit(5m)
  with_server_on(:before_unique_names, autostart: false, () => {
    var names: List<Text> = ["admin"] + old_names.map(pieces => spelled(pieces))
    for name in names[1..] {
      _ = run_sql("insert into account (name, role) values ({name}, 'technician')")
    }

    start([])
    wait_until_serving()
    for at, round in rounds {
      asked: List<List<Piece>> = round.map(pieces => copy pieces[..]) + [copy old_names[at][..]]
      replies = tasks.map(asked + asked, pieces => request_account(spelled(pieces)))
      for i, pieces in asked + asked {
        if not is_fit_name(pieces) {
          expect replies[i].status() == 400
        } else if replies[i].status() == 201 {
          expect not names.has(spelled(pieces))
          names.push(spelled(pieces))
        } else {
          expect is_name_taken(replies[i])
        }
      }

      expect asked.all(pieces => not is_fit_name(pieces) or names.has(spelled(pieces)))
    }

    stored =
      test_db.rows("select name from account").map(row => copy row[0] else panic("it's not null"))
    expect stored.sorted() == names.sorted()
  })
}

test "the database refuses a second account with one name" {
  with_server(() => {
    _ = request_account("Tom")
    expect run_sql("insert into account (name, role) values ('Tom', 'admin')") fails error.Error {
      cause: :duplicate(_),
      ..,
    }

    expect run_sql("update account set name = 'Tom' where id = 1") fails error.Error {
      cause: :duplicate(_),
      ..,
    }

    expect run_sql("insert into account (name, role) values ('tom', 'admin')") == 1
  })
}
