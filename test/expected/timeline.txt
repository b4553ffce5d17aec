Date        Party               Change  Could file  Why               Exposure
2026-03-09  Oak Builders   +$14,200.00  $14,200.00  new work
            Ridge Lumber   +$14,200.00  $14,200.00  new work        $14,200.00
2026-03-31  Oak Builders   +$25,800.00  $40,000.00  new work        $40,000.00
2026-04-07  Oak Builders   -$40,000.00       $0.00  paid            $14,200.00
2026-04-22  Ridge Lumber   -$14,200.00       $0.00  paid                 $0.00
2026-04-27  Ridge Lumber   +$14,200.00  $14,200.00  payment undone  $14,200.00
2026-05-05  Oak Builders    +$2,350.75   $2,350.75  new work
            Vega Plumbing   +$2,350.75   $2,350.75  new work
            Bay Pipe        +$2,350.75   $2,350.75  new work        $16,550.75
2026-05-15  Oak Builders    +$6,649.25   $9,000.00  new work
            Vega Plumbing   +$6,649.25   $9,000.00  new work        $23,200.00
2026-05-27  Bay Pipe        -$2,350.75       $0.00  missed notice   $23,200.00
2026-06-12  Vega Plumbing   -$9,000.00       $0.00  paid            $23,200.00
2026-06-26  Oak Builders   +$22,000.00  $31,000.00  new work        $45,200.00
2026-08-01  Ridge Lumber   -$14,200.00       $0.00  expired         $31,000.00
2026-09-01  Oak Builders   -$31,000.00       $0.00  expired              $0.00
