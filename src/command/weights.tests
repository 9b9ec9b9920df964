// What --max-weight does to the records.
import server/scenarios { run_command, write_file }
import ../main { example, with_tool }

test "the weights can be smaller" with scenarios {
  with_tool(() => {
    expect run_command("cdn.json --max-weight 3").stdout.contains("canary=1 nyc=3 sfo=2")
  })
}

test "the weights can be as large as the largest limit" with scenarios {
  with_tool(() => {
    write_file("fine.json", example.replace("70", "99.9").replace("30", "0.1"))
    expect run_command("fine.json --max-weight 1000").stdout.contains("ams=999 fra=1\n")
  })
}
