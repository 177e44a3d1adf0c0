# Writes hall.room, which is as large as the largest synagogues: 2,400 seats, in feet.
{
  echo 'units feet'
  echo 'floor stone'
  echo 'ceiling plaster at 60'
  echo 'wall front stone from 0 0 to 100 0'
  echo 'wall right glass from 100 0 to 100 200'
  echo 'wall back stone from 100 200 to 0 200'
  echo 'wall left glass from 0 200 to 0 0'
  echo 'desk at 50 10 facing 50 200 mouth 8 fixed'
  echo 'curtain drapes velvet on right from 0 to 200 top 40 open'
  echo 'congregation 900 spread'
  for row in $(seq 1 50); do
    y=$((40 + 3 * row))
    echo "row L$row cushioned from 4 $y to 47 $y seats 24 fixed"
    echo "row R$row cushioned from 53 $y to 96 $y seats 24"
  done
} > hall.room
