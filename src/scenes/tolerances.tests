// Defining a tolerance.
import server/scenarios { anonymous }
import ./bodies { numbers, super_for_win, tolerance_json }
import ./steps { add, log_in, sign_up_as, with_server }

test "only moderators define tolerances, and anyone can read them" with scenarios {
  with_server(() => {
    (mo, vi) = (sign_up_as("moderator", "mo"), sign_up_as("vendor", "vi"))
    expect vi.post("/tolerances", super_for_win).status() == 403
    path = "/tolerances/{add(mo, "/tolerances", super_for_win)}"
    expect anonymous().get("/tolerances").text_at("items.0.name") == "Super for Win"

    expect vi.put(path, super_for_win).status() == 403 and vi.delete(path).status() == 403
    expect log_in("root").put(path, super_for_win.replace(`"Super"`, `"Cmd"`)).status() == 200
    expect anonymous().get(path).text_at("labels.0.cap") == "Cmd"
    expect mo.delete(path).status() == 204 and mo.put(path, super_for_win).status() == 404
  })
}

test "a tolerance can't cover widths, and a misspelled side isn't a wildcard" with scenarios {
  with_server(() => {
    (good, bad) = each(("labels", "widths"), (`"cap"`, `"cpa"`))
    expect log_in("root").post("/tolerances", super_for_win.replace(good, bad)).status() == 400
  })
}

test "a tolerance has at most 200 labels" with scenarios {
  with_server(() => {
    (count, status) = each((200, 201), (201, 400))
    expect log_in("root").post("/tolerances", tolerance_json(numbers(count))).status() == status
  })
}
