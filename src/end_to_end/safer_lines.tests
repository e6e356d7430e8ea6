// The line that's offered when a height meets the goal in under 95% of the resamples.
import server/scenarios { run_command }
import /src/main { report_for, report_with_list, with_tool }
import /src/test_files { list_header, trials_header }
import ./reports { opening_of, saved_report }
import ./studies {
  lucky_seed, nearly_served_rows, out_of_eight, paper_results, paper_rows, resin_results,
  resin_rows, vinyl_results, vinyl_rows,
}

test "each material's confidence is about its own height" with scenarios {
  with_tool(() => {
    lines = run_command("study.csv --heights 0.21,0.4 --share 60").stdout.lines()
    at = lines.find_where(line => line.starts_with("resin: 0.21 mm")) else panic("it's ranked")
    expect lines[at + 1] == "  {lines[1]}"
  })
}

test "a shaky recommendation names a safer height, or says that there's none" with scenarios {
  with_tool(() => {
    with_taller = run_command("study.csv --heights 0.21,0.4 --share 60").stdout.lines()
    expect with_taller[0] == "Recommendation: 0.21 mm in resin. It serves 2 of 3 volunteers."
    expect with_taller[1].ends_with("% of resamples. To get to 95%, use 0.4 mm.")

    without = run_command("study.csv --heights 0.21 --share 60").stdout.lines()
    expect without[1].ends_with("No available height in this material gets to 95%.")
  })
}

test "a safe line in another material is offered, from an untidy list" with scenarios {
  with_tool(() => {
    list = """

      Supplier; Height_mm ;MATERIAL
      in house;0.5;Swell Paper
      printer;1; RESIN\u{20}
      ;;
      printer;0.25;resin
      in house;0.7;swell paper
      in house;0.4;swell paper
      in house;0.50;swell paper

      """
    printed = report_with_list(list, trials_header + resin_rows + paper_rows)
    expect opening_of(printed)[1].ends_with("gets to 95%, but 1 mm in resin does.")
    expect printed == saved_report("safer_lines/untidy_list") + paper_results + resin_results
  })
}

test "the lowest safe line is offered, though a better material has a taller one" with scenarios {
  with_tool(() => {
    list = list_header + "swell paper,0.5\nvinyl,0.55\nvinyl,1\nresin,0.25\nresin,0.75\n"
    printed = report_with_list(list, trials_header + resin_rows + paper_rows + vinyl_rows)
    expect opening_of(printed)[1].ends_with("gets to 95%, but 0.75 mm in resin does.")
    expect printed
      == saved_report("safer_lines/lowest_of_two") + paper_results + vinyl_results + resin_results
  })
}

test "a safe line in another material is offered with --heights too" with scenarios {
  with_tool(() => {
    study = trials_header
      + out_of_eight("Ann", "resin", [2, 7, 7, 7])
      + out_of_eight("Ann", "swell paper", [2, 4, 8, 8])
    printed = report_for("- --heights 0.3,0.6", study)
    expect opening_of(printed)[1].ends_with("gets to 95%, but 0.6 mm in swell paper does.")
    expect printed == saved_report("safer_lines/with_heights")
  })
}

test "a line that's safe only in the resamples isn't offered" with scenarios {
  with_tool(() => {
    // Ann isn't served in resin, but with this seed she is in 95% of its resamples.
    study = trials_header + nearly_served_rows + out_of_eight("Ann", "wood", [2, 7, 7, 7])
    arguments = "- --heights 0.4,0.8 --resamples 20 --seed {lucky_seed}"
    printed = run_command(arguments, input: study).stdout
    expect printed.contains("for any height to do. Range 0.16 mm to 0.715 mm.")
    expect printed.lines()[1].ends_with("No available height in this material gets to 95%.")
  })
}
