// `dispose review`, on a simulated machine.
import file_details
import server/scenarios
import ./office { add_files, add_row, on_disk, output_of, set_up, with_tool }

test "a review dates every folder, and explains those that look overdue" with scenarios {
  with_tool(() => {
    contracts = """
      OLD,acme/old,sales,,,2010-01-31
      RENEWED,acme/renewed,sales,,,2010-01-31
      HELD,held,sales,,,2010-01-31
      NEW,new,sales,,,2026-01-31
      GONE,gone,sales,,,2001-01-31
      """

    set_up(contracts, "RENEWED,renewal,2010-01-01,2025-01-31", "H1,HELD,,")
    add_files(["acme/old/a", "acme/renewed/a", "acme/stray/a", "held/a", "new/a"])
    expect output_of("review") == """
      Review of 2027-01-07

      Due (1):
        "OLD" in "acme/old": disposal date 2017-02-01 (end date 2010-01-31, retention 7 years)

      Staying (3):
        "RENEWED" in "acme/renewed": disposal date 2032-02-01
        "HELD" in "held": disposal date 2017-02-01, on hold
        "NEW" in "new": disposal date 2033-02-01

      Not in the archive (1):
        "GONE" in "gone": disposal date 2008-02-01

      Kept, though they look overdue (3):
        "RENEWED" in "acme/renewed": it isn't due until 2032-02-01 (end date 2025-01-31 by the renewal signed on 2010-01-01, retention 7 years)
        "HELD" in "held": it's under hold "H1"
        "acme/stray": it isn't in the register

      """
  })
}

test "a stray folder is named at any depth, or else the one that can't be listed" with scenarios {
  with_tool(() => {
    set_up("A,eu/de/acme/a,sales,,,2026-01-31\nB,us/b,sales,,,2026-01-31")
    add_files(["eu/de/acme/a/1", "eu/de/acme/stray/1", "eu/fr/1", "us/b/1"])
    on_disk(() => file_details.chmod("archive/us", 0))
    expect output_of("review").ends_with("""
      Kept, though they look overdue (3):
        "eu/de/acme/stray": it isn't in the register
        "eu/fr": it isn't in the register
        "us": it can't be listed: access is denied

      """)
  })
}

test "a parent takes the date of a contract that was cut short, and some never go" with scenarios {
  contracts = """
    MSA,acme/msa,sales,,,2010-12-31
    ORDER,acme/msa/order,sales,MSA,,2099-12-31
    NDA,nda,nda,,,2020-01-31
    DEED,deed,deeds,,,1990-01-01
    """

  with_tool(() => {
    set_up(contracts, "ORDER,amendment,2011-06-01,2012-06-30")
    add_row("retention.csv", "nda,1 month\ndeeds,permanent")
    add_files(["acme/msa/1", "acme/msa/order/1", "acme/stray/1", "nda/1", "deed/1"])
    expect output_of("review --on 2091-01-07") == """
      Review of 2091-01-07

      Due (3):
        "MSA" in "acme/msa": disposal date 2019-07-01 (end date 2010-12-31, retention 7 years)
        "ORDER" in "acme/msa/order": disposal date 2019-07-01 (end date 2012-06-30 by the amendment signed on 2011-06-01, retention 7 years)
        "NDA" in "nda": disposal date 2020-03-01 (end date 2020-01-31, retention 1 month)

      Staying (1):
        "DEED" in "deed": kept permanently

      Not in the archive (0):

      Kept, though they look overdue (1):
        "acme/stray": it isn't in the register

      """
  })
}
