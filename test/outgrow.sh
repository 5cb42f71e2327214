# A job that keeps moving in data/many until the recorder says that it can't save the trace.
for pass in $(seq 500); do
  while read a; do :; done < data/many
  if grep -q "left to finish" err; then break; fi
done
sleep 0.2
echo finished
