// Where the messages come from, the options, and the output.
import server/scenarios { CommandResult, run_command, start_command, write_file }
import /src/designs { shop_design }
import /src/helpers { results_layout, results_message }
import /src/main { refusal, with_results, with_tool }
import /src/model { expected_lines, parse_report }
import /src/samples { random_sample }

fn heading(result: CommandResult) -> Text { result.stdout.cut('\n').0 + result.stderr }

test "messages come from files or standard input" with scenarios {
  with_results(() => {
    expect heading(run_command("r.fbs two")) == "2 messages, 232 bytes"
    expect heading(run_command("r.fbs", input: results_message())) == "1 message, 116 bytes"
    expect heading(run_command("r.fbs two - two", input: results_message()))
      == "5 messages, 580 bytes"
    expect heading(run_command("r.fbs")) == "0 messages, 0 bytes"
  })
}

test "a bare message is a whole file" with scenarios {
  with_tool(() => {
    write_file("r.fbs", results_layout)
    write_file("one", results_message()[4..])
    expect heading(run_command("--bare r.fbs one one")) == "2 messages, 224 bytes"
    write_file("empty", "")
    expect run_command("--bare r.fbs empty") == refusal(
      1,
      "empty: message 1, byte 0 of the file: the header runs past the end of the message",
    )
  })
}

test "the command matches the slow model, with or without --bare" with scenarios {
  is_bare = each(false, true)
  shops = [1, 2, 3].map(seed => random_sample(shop_design(), u64(seed), is_bare))
  dropped: List<Text> = ["Shop.first", "Shop.items", "Item.name"]
  with_tool(() => {
    write_file("a.fbs", shop_design().schema())
    for at, shop in shops { write_file("{at}", shop.bytes) }
    options = dropped.map(name => "-d {name}").join(" ") + if is_bare { " --bare" } else { "" }
    result = run_command("a.fbs 0 1 2 {options}")
    expect heading(result) == "3 messages, {shops.sum(shop => shop.bytes.size).with_commas()} bytes"
    expect parse_report(result.stdout) == expected_lines(shop_design(), shops, dropped)
  })
}

test "the help shows how to name a pair" with scenarios {
  with_tool(() => {
    expect run_command("--help").stdout.contains("TABLE.FIELD/TABLE.FIELD")
  })
}

test "a file that can't be read" with scenarios {
  with_results(() => {
    expect run_command(each("x two", "r.fbs x")) == refusal(2, "x: no such file or folder")
  })
}

test "a wrong option, or a layout with no root" with scenarios {
  with_results(() => {
    result = run_command("r.fbs two --drop")
    expect result.exit_code == 2 and result.stdout == "" and result.stderr.contains("--drop")
    write_file("rootless.fbs", `table T {}`)
    expect run_command("rootless.fbs two") == refusal(2, "the layout has no root_type")
  })
}

test "a reader that goes away ends the tool with 141" with scenarios {
  with_results(() => {
    process = start_command("r.fbs two")
    process.close_output()
    expect process.wait_for_exit(1m) == 141
  })
}
