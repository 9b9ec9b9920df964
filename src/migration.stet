// All that the command works out from a policy: the file for the name service, and the report.
import ./capacity
import ./input { Loads, Network }
import ./load_report
import ./merging { Percent, nearly_suits_its_regions }
import ./output
import ./policy { answers }
import ./records { Record, lists_differ, suits_its_regions, times_listed }
import ./report
import ./weights { Weight }

// `loads_text` follows `report_text`, and is empty without loads.
pub data Migration {
  records_json: Text,
  report_text: Text,
  loads_text: Text = "",
  adds_overload: Bool = false,
}

pub fn prepare(
  network: Network,
  limit: Weight,
  details: Bool,
  loads: Loads? = none,
  merge_within: Percent? = none,
) -> Migration {
  proved require if loads is some(given) { given.are_for(network) }
  proved require input.reaches_only(network.policy, network.sites)
  claim fails == any region in network.regions { not answers(network.policy, region, Set()) }
  claim if succeeds {
    is_faithful_file(result.records_json, network, limit, merge_within)
  }

  claim if succeeds and loads is some(given) {
    is_judged_file(result.records_json, network, given, result.adds_overload)
  }

  claim if succeeds and loads is none { not result.adds_overload }

  // The report is about the network, and the records in that file.
  claim if succeeds {
    any report.report(reported, converted, _, _) returned text {
      identical(reported, network)
        and output.has_records(result.records_json, converted)
        and result.report_text == text
    }
  }

  var converted = records.convert(network.policy, network.regions.keys(), limit)
  var count_before_merging: Size? = none
  if merge_within is some(tolerance) {
    count_before_merging = converted.size
    spec separate = converted
    converted = merging.merge(converted, network.regions, tolerance)
    prove every record in converted {
      nearly_suits_its_regions(record, network.policy, limit, tolerance)
        and record.is_converted_from(network.policy)
    } by {
      merging.merged_record_nearly_suits(record, separate, network.policy, limit, tolerance)
    }
  }

  records_json = output.records_json(converted)
  prove output.has_records(records_json, converted)
    and keep_rules(converted, network, limit, merge_within)
  report_text = report.report(network, converted, details, count_before_merging)
  given = loads else return Migration { records_json, report_text }
  found = capacity.assess(network.policy, converted, given)
  Migration {
    records_json,
    report_text,
    loads_text: "\n" + load_report.sections(found, given.capacity),
    adds_overload: found.harmful_count() > 0,
  }
}

pub spec fn is_faithful_file(
  text: [u8],
  network: Network,
  limit: Weight,
  merge_within: Percent?,
) -> Bool {
  any written: List<Record> {
    output.has_records(text, written) and keep_rules(written, network, limit, merge_within)
  }
}

// `adds_overload` says whether the records in the text add or worsen an overload.
pub spec fn is_judged_file(
  text: [u8],
  network: Network,
  loads: Loads,
  adds_overload: Bool,
) -> Bool {
  any written: List<Record> {
    output.has_records(text, written)
      and capacity.adds_overload(network.policy, written, loads) == adds_overload
  }
}

spec fn keep_rules(
  written: [Record],
  network: Network,
  limit: Weight,
  merge_within: Percent?,
) -> Bool {
  lists_differ(written)
    and (if merge_within is some(tolerance) { merging.is_fully_merged(written, tolerance) })
    and (every region: Text {
      times_listed(written, region) == if network.regions.has(region) { 1 } else { 0 }
    })
    and every record in written {
      record.regions.size > 0 and match merge_within {
        none => suits_its_regions(record, network.policy, limit)
        some(tolerance) => nearly_suits_its_regions(record, network.policy, limit, tolerance)
      }
    }
}
