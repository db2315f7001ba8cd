#!/bin/sh
# Settles a tenancy with ITEMS replaced items, which is far more than any real one has.
set -eu

items=${ITEMS:-2000}

# Writes a file that has a header and then a row for each item, with its number in place of #.
sheet() {
  echo "$2" > "unit/$1"
  seq "$items" | awk -v row="$3" '{ line = row; gsub("#", $1, line); print line }' >> "unit/$1"
}

# Checks the balance, in cents, at the end of the file out.
expect_owed() {
  owed=$(tail -n 1 out | sed -n 's/^BALANCE OWED BY TENANT *\$//p' | tr -d ',.')
  [ "$owed" = "$1" ] || { echo "wrong balance: $(tail -n 1 out)"; exit 1; }
}

mkdir unit
printf 'tenant,address,moved_in,moved_out,deposit\nAnn,Elm St,2024-01-01,2026-12-31,0\n' \
  > unit/tenancy.csv
sheet move-in.csv item,condition,notes 'Carpet #,good,Clean'
sheet move-out.csv finding,item,condition,notes 'F#,Carpet #,damage,Burned'
sheet invoices.csv invoice,line,vendor,date,finding,work,amount,description \
  'N#,1,Ace,2027-01-04,F#,replacement,1200,New carpet'
sheet installed.csv item,kind,installed 'Carpet #,Kind #,2021-03-01'
sheet lifespans.csv kind,life 'Kind #,8 years'

"$PROGRAM" unit > out

# Each carpet costs $324.84.
expect_owed $((items * 32484))

# The carpets are one job, each of the largest size. The tax is a tenth of the work.
sheet jobs.csv job,finding,size,unit 'Carpets,F#,999999,sq ft'
cat > unit/invoices.csv << END
invoice,line,vendor,date,finding,work,amount,description
7,1,Ace,2027-01-04,Carpets,replacement,$((items * 1200)),New carpets
7,2,Ace,2027-01-04,,tax,$((items * 120)),Sales tax
END
"$PROGRAM" unit > out
expect_owed $((items * 32484 + items * 32484 / 10))

# Each carpet is a job of its own, on an invoice that has a fee.
sheet jobs.csv job,finding,size,unit 'Job #,F#,1,rooms'
sheet invoices.csv invoice,line,vendor,date,finding,work,amount,description \
  'N#,1,Ace,2027-01-04,Job #,replacement,1200,New carpet\nN#,2,Ace,2027-01-04,,fee,120,Delivery'
"$PROGRAM" unit > out
expect_owed $((items * (32484 + 3248)))

# The carpets are all on one invoice that has no line numbers, and its tax is the last line.
sheet invoices.csv invoice,vendor,date,finding,work,amount,description \
  '7,Ace,2027-01-04,F#,replacement,1200,New carpet'
echo "7,Ace,2027-01-04,,tax,$((items * 120)),Sales tax" >> unit/invoices.csv
"$PROGRAM" unit > out
expect_owed $((items * 32484 + items * 32484 / 10))
grep -qF "Ace invoice 7, line $((items + 1))," out

# The carpets are two jobs with one date and amount, and neither is a copy of the other.
echo job,finding,size,unit > unit/jobs.csv
seq "$items" | awk '{ print "Job " $1 % 2 ",F" $1 ",1,rooms" }' >> unit/jobs.csv
cat > unit/invoices.csv << END
invoice,vendor,date,finding,work,amount,description
7,Ace,2027-01-04,Job 0,replacement,$((items * 600)),New carpets
7,Ace,2027-01-04,Job 1,replacement,$((items * 600)),New carpets
END
"$PROGRAM" unit > out
expect_owed $((items * 32484))

# Every finding is on one carpet, in one job at one size, so every share is flagged.
cp unit/move-out.csv carpets.csv
sheet move-out.csv finding,item,condition,notes 'F#,Carpet 1,damage,Burned'
sheet jobs.csv job,finding,size,unit 'Job 0,F#,240,sq ft'
code=0
"$PROGRAM" unit > out 2> err || code=$?
flagged=$(grep -c 'has the same item and size' err)
[ "$code" = 1 ] && [ "$flagged" = "$items" ] || { echo "$flagged flagged, exit $code"; exit 1; }
mv carpets.csv unit/move-out.csv

# If all of the old damage is misspelled, every row is named, however many there are.
sheet move-in.csv item,condition,notes 'Carpt #,damage,Burned'
code=0
"$PROGRAM" unit > out 2> err || code=$?
[ "$code" = 2 ] && [ ! -s out ] || { echo "expected no statement, but exit code is $code"; exit 1; }
named=$(grep -c '^deposit: unit/move-in.csv:[0-9]*: "Carpt [0-9]*" has damage' err)
[ "$named" = "$items" ] || { echo "only $named rows are named"; exit 1; }
