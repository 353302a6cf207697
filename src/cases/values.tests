// Whole runs that show what `--values` makes of dates, vessels, ports, containers and weights.
import server/scenarios { CommandResult }
import ../main { expect_run }

test "the manifest in README.md is accepted, with --values and without" with scenarios {
  input = """
    CMF?:+'
    MSG+A1'DAT+20270107'VSL+9176187+L?'ATLAS'POL+SNDKR'POD+MACAS'
    CON+ATLU0000018'WGT+2200:KG'END+8+A1'
    FIN+1'

    """
  stdout = """
    accepted message=1.1 ref=A1 vessels=1 containers=1 goods=0
    closed batch=1 accepted=1 refused=0

    """
  expect_run(each("", "--values"), input, CommandResult { exit_code: 0, stdout })
}

test "sound values are accepted, at the ends of their ranges" with scenarios {
  input = """
    CMF?:+'
    MSG+A'DAT+20280229+any'PTY'VSL+9321483+L?'ETOILE'POL+ESALG'POD+MAPTM'CON+ATLU0000050+45G1'SEL+x'GDS+080510+Oranges'WGT+21.5:T'GDS'WGT+100:LB'DGR+3'WGT+21545.360:KG+VGM'CON+CSQU3054383'WGT+100:T'VSL+9074729'POL+MAPTM'POD+USNY2'CON+MSCU1234566'GDS'WGT+0.1:KG'GDS'WGT+0.2:KG'WGT+000000.3:KG'END+26+A'
    FIN+1'

    """
  stdout = """
    accepted message=1.1 ref=A vessels=2 containers=3 goods=4
    closed batch=1 accepted=1 refused=0

    """
  expect_run("--values tangier.cmf", input, CommandResult { exit_code: 0, stdout })
}

test "dates, check digits and ports are checked" with scenarios {
  input = """
    CMF?:+'
    MSG+A'DAT+21000229'VSL+9321483'POL+ESALG'POD+MAPTM'CON+CSQU3054383'WGT+2200:KG'END+8+A'
    MSG+B'DAT+20270107'VSL+9321484'POL+ESALG'POD+MAPTM'CON+CSQU3054383'WGT+2200:KG'END+8+B'
    MSG+C'DAT+20270107'VSL+9321483'POL+ESAL1'POD+MAPTM'CON+CSQU3054383'WGT+2200:KG'END+8+C'
    MSG+D'DAT+20270107'VSL+9321483'POL+ESALG'POD+MAPTM'CON+CSQU3054383'WGT+2200:KG'VSL+9074729'POL+MACAS'POD+MACAS'CON+CSQU3054383'WGT+2200:KG'END+13+D'
    MSG+E'DAT+20270107'VSL+9321483'POL+ESALG'POD+MAPTM'CON+CSQU3054383'WGT+2200:KG'CON+CSQU3045383'WGT+1:T'END+10+E'
    MSG+F'DAT+20270107'VSL+9321483'POL+ESALG'POD+MAPTM'CON+CSQA3054383'WGT+1:T'END+8+F'
    MSG+G'DAT+20000229'VSL+9321483'POL+ESALG'POD+MAPTM'CON+CSQU3054383'WGT+2200:KG'END+8+G'
    FIN+7'

    """
  stdout = """
    refused message=1.1 ref=A problem=bad-value byte=18 segment=2 element=1 component=1
    refused message=1.2 ref=B problem=wrong-check-digit expected=3 byte=119 segment=3 element=1 component=1 in=vessel:1
    refused message=1.3 ref=C problem=bad-value byte=219 segment=4 element=1 component=1 in=vessel:1
    refused message=1.4 ref=D problem=same-port byte=377 segment=10 element=1 component=1 in=vessel:2
    refused message=1.5 ref=E problem=wrong-check-digit expected=1 byte=504 segment=8 element=1 component=1 in=vessel:1/container:2
    refused message=1.6 ref=F problem=bad-value byte=589 segment=6 element=1 component=1 in=vessel:1/container:1
    accepted message=1.7 ref=G vessels=1 containers=1 goods=0
    closed batch=1 accepted=1 refused=6

    """
  expect_run("--values", input, CommandResult { exit_code: 1, stdout })
}

test "without --values, no value is checked and no container is named" with scenarios {
  input = """
    CMF?:+'
    MSG+A'DAT+20271345'VSL'POL+MACAS'POD+MACAS'CON+XX'GDS'WGT+9:T'WGT+2:T'END+10+A'
    MSG+B'DAT+20270107'VSL+9321483'POL+ESALG'POD+MAPTM'CON+CSQU3054383'GDS'WGT+9:T'END+9+B'
    FIN+2'

    """
  stdout = """
    accepted message=1.1 ref=A vessels=1 containers=1 goods=1
    refused message=1.2 ref=B problem=missing-segment expected=WGT byte=167 segment=9 element=0 component=1 in=vessel:1/container:1
    closed batch=1 accepted=1 refused=1

    """
  expect_run("", input, CommandResult { exit_code: 1, stdout })
}

test "weights are added and compared exactly" with scenarios {
  input = """
    CMF?:+'
    MSG+A'DAT+20270107'VSL+9321483'POL+ESALG'POD+MAPTM'CON+CSQU3054383'GDS'WGT+9:T'GDS'WGT+500.25:KG'WGT+9500:KG'END+12+A'
    MSG+B'DAT+20270107'VSL+9321483'POL+ESALG'POD+MAPTM'CON+CSQU3054383'GDS'WGT+100000:LB'WGT+45359.237:KG'CON+MSCU1234566'GDS'WGT+1:T'WGT+1000:KG'END+14+B'
    MSG+C'DAT+20270107'VSL+9321483'POL+ESALG'POD+MAPTM'CON+CSQU3054383'GDS'WGT+100000:LB'GDS'WGT+0.001:LB'WGT+45359.237:KG'END+12+C'
    MSG+D'DAT+20270107'VSL+9321483'POL+ESALG'POD+MAPTM'CON+CSQU3054383'GDS'WGT+100:T'GDS'WGT+100:T'WGT+100:T'END+12+D'
    MSG+E'DAT+20270107'VSL+9321483'POL+ESALG'POD+MAPTM'CON+CSQU3054383'GDS'WGT+220462.263:LB'WGT+1:T'END+10+E'
    MSG+F'DAT+20270107'VSL+9321483'POL+ESALG'POD+MAPTM'CON+CSQU3054383'GDS'WGT+220462.262:LB'WGT+100:T'END+10+F'
    MSG+G'DAT+20270107'VSL+9321483'POL+ESALG'POD+MAPTM'CON+CSQU3054383'GDS'WGT+5:KG'WGT+0.000:T'END+10+G'
    FIN+7'

    """
  stdout = """
    refused message=1.1 ref=A problem=gross-under-net net=9501 byte=109 segment=11 element=1 component=1 in=vessel:1/container:1 con=CSQU3054383
    accepted message=1.2 ref=B vessels=1 containers=2 goods=2
    refused message=1.3 ref=C problem=gross-under-net net=45360 byte=385 segment=11 element=1 component=1 in=vessel:1/container:1 con=CSQU3054383
    refused message=1.4 ref=D problem=gross-under-net net=200000 byte=507 segment=11 element=1 component=1 in=vessel:1/container:1 con=CSQU3054383
    refused message=1.5 ref=E problem=weight-out-of-range byte=598 segment=8 element=1 component=1 in=vessel:1/container:1/goods:1 con=CSQU3054383
    accepted message=1.6 ref=F vessels=1 containers=1 goods=1
    refused message=1.7 ref=G problem=weight-out-of-range byte=823 segment=9 element=1 component=1 in=vessel:1/container:1 con=CSQU3054383
    closed batch=1 accepted=2 refused=5

    """
  expect_run("--values", input, CommandResult { exit_code: 1, stdout })
}

test "a missing, bad or extra component is refused where it stands" with scenarios {
  input = """
    CMF?:+'
    MSG+A'DAT'VSL'POL'POD'CON'WGT'END+8+A'
    MSG+B'DAT+20270107'VSL++ATLAS'POL'POD'CON'WGT'END+8+B'
    MSG+C'DAT+20270107'VSL+9321483'POL+ESALG'POD+MAPTM'CON+CSQU3054383'WGT+2200+KG'END+8+C'
    MSG+D'DAT+20270107'VSL+9321483'POL+ESALG'POD+MAPTM'CON+CSQU3054383'WGT+2200:kg'END+8+D'
    MSG+E'DAT+20270107'VSL+9321483'POL+ESALG'POD+MAPTM'CON+CSQU3054383'WGT+22.:KG:X'END+8+E'
    MSG+F'DAT+20270107'VSL+9321483'POL+ESALG'POD+MAPTM'CON+CSQU3054383'WGT+0:KG:'END+8+F'
    MSG+G'DAT+20270107'VSL+9321483'POL+ESALG'POD+MAPTM'CON+CSQU3054380:45G1'WGT+1:T'END+8+G'
    MSG+H'DAT+20270107'VSL+9321483'POL+ESALG'POD+MAPTM'CON+CSQU3054383CSQU3054383CSQU3054383CSQU3054383'WGT+1:T'END+8+H'
    FIN+8'

    """
  stdout = """
    refused message=1.1 ref=A problem=missing-value byte=17 segment=2 element=1 component=1
    refused message=1.2 ref=B problem=missing-value byte=70 segment=3 element=1 component=1 in=vessel:1
    refused message=1.3 ref=C problem=missing-value byte=177 segment=7 element=1 component=2 in=vessel:1/container:1 con=CSQU3054383
    refused message=1.4 ref=D problem=bad-value byte=266 segment=7 element=1 component=2 in=vessel:1/container:1 con=CSQU3054383
    refused message=1.5 ref=E problem=bad-value byte=349 segment=7 element=1 component=1 in=vessel:1/container:1 con=CSQU3054383
    refused message=1.6 ref=F problem=extra-value byte=442 segment=7 element=1 component=3 in=vessel:1/container:1 con=CSQU3054383
    refused message=1.7 ref=G problem=extra-value byte=519 segment=6 element=1 component=2 in=vessel:1/container:1
    refused message=1.8 ref=H problem=bad-value byte=597 segment=6 element=1 component=1 in=vessel:1/container:1
    closed batch=1 accepted=0 refused=8

    """
  expect_run("--values", input, CommandResult { exit_code: 1, stdout })
}

test "a refusal gives the first fault, and the container that it's in" with scenarios {
  input = """
    CMF?:+'
    MSG+A'DAT+20270107'VSL+9321483'POL+ESALG'POD+MAPTM'CON+XX+a?b'WGT+1:T'END+8+A'
    MSG+B'DAT+20270107'VSL+9321483'POL+ESALG'POD+MAPTM'CON+CSQU3054383'GDS'WGT+9:T'CON+XX'WGT+1:T'END+11+B'
    MSG+C'DAT+20270107'VSL+9321483'POL+ESALG'POD+MAPTM'CON+CSQU3054383'WGT+2200:KG'CON+MSCU1234566'XYZ'WGT+0:T'END+11+C'
    MSG+D'DAT+20270107'VSL+9321483'POL+ESALG'POD+MAPTM'CON+CSQU3054383'WGT+2200:KG'NTE'NTE+?x'END+10+D'
    MSG+E'DAT+20271345'VSL+9321483'POD+MAPTM'CON+CSQU3054383'WGT+2200:KG'END+7+E'
    MSG+F'DAT+20270107'VSL+9321483'POL+ESALG'POD+MAPTM'CON+CSQU3054383'WGT+2200:KG'END+8+F'
    FIN+6'

    """
  stdout = """
    refused message=1.1 ref=A problem=bad-escape byte=67 segment=6 element=2 component=1 in=vessel:1/container:1
    refused message=1.2 ref=B problem=missing-segment expected=WGT byte=166 segment=9 element=0 component=1 in=vessel:1/container:1 con=CSQU3054383
    refused message=1.3 ref=C problem=unknown-tag byte=286 segment=9 element=0 component=1 in=vessel:1/container:2 con=MSCU1234566
    refused message=1.4 ref=D problem=bad-escape byte=395 segment=9 element=1 component=1 in=vessel:1
    refused message=1.5 ref=E problem=bad-value byte=418 segment=2 element=1 component=1
    accepted message=1.6 ref=F vessels=1 containers=1 goods=0
    closed batch=1 accepted=1 refused=5

    """
  expect_run("--values", input, CommandResult { exit_code: 1, stdout })
}

test "a point that the header declares has to be escaped in an amount" with scenarios {
  input = """
    CMF?.|~
    MSG|A~DAT|20270107~VSL|9321483~POL|ESALG~POD|MAPTM~CON|CSQU3054383~GDS~WGT|2?.5.T~WGT|2500.KG~END|10|A~
    MSG|B~DAT|20270107~VSL|9321483~POL|ESALG~POD|MAPTM~CON|CSQU3054383~WGT|2.5.T~END|8|B~
    MSG|C~DAT|20270107~VSL|9321483~POL|ESALG~POD|MAPTM~CON|CSQU3054383~WGT|?.5.T~END|8|C~
    FIN|3~

    """
  stdout = """
    accepted message=1.1 ref=A vessels=1 containers=1 goods=1
    refused message=1.2 ref=B problem=bad-value byte=185 segment=7 element=1 component=2 in=vessel:1/container:1 con=CSQU3054383
    refused message=1.3 ref=C problem=bad-value byte=269 segment=7 element=1 component=1 in=vessel:1/container:1 con=CSQU3054383
    closed batch=1 accepted=1 refused=2

    """
  expect_run("--values", input, CommandResult { exit_code: 1, stdout })
}

test "a message that breaks off names its container, unless it's in the CON" with scenarios {
  input = """
    CMF?:+'MSG+A'DAT+20270107'VSL+9321483'POL+ESALG'POD+MAPTM'CON+CSQU3054383'GDS'WGT+9:T'
    CMF?:+'MSG+B'DAT+20270107'VSL+9321483'POL+ESALG'POD+MAPTM'CON+CSQU3054383'WGT+2200:KG'CON+MSCU1234566
    """
  stdout = """
    refused message=1.1 ref=A problem=missing-segment expected=END byte=87 segment=9 element=0 component=1 in=vessel:1/container:1/goods:1 con=CSQU3054383
    broken batch=1 accepted=0 refused=1 problem=missing-segment expected=FIN byte=87 element=0 component=1
    refused message=2.1 ref=B problem=cut-short byte=188 segment=8 element=1 component=1 in=vessel:1/container:2
    broken batch=2 accepted=0 refused=1 problem=missing-segment expected=FIN byte=188 element=0 component=1

    """
  expect_run("--values", input, CommandResult { exit_code: 1, stdout })
}
