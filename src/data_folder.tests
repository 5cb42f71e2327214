import file_details
import system { FakeDisk }

with Fs, Disk, FileInfo, FileControl = FakeDisk.new()

test "files are named relative to the folder, or by the link that leads to them" {
  io.make_folders("/data/traces")
  io.make_folders("/data2/more")
  io.save("/data/a", "12345")
  io.save("/data/traces/run-1.jsonl", "")
  io.save("/data2/b", "123")
  file_details.make_symlink("/data/a", "/data/ALIAS")
  file_details.make_symlink("/data2/b", "/data/INPUT")
  file_details.make_symlink("/data2/more", "/data/MORE")
  file_details.make_symlink("/nowhere", "/data/BROKEN")

  data = list("/data", "/data/traces")
  expect data.files == [DataFile { name: "INPUT", size: 3 }, DataFile { name: "a", size: 5 }]
  expect data.name_of("/data/a") == "a"
  expect data.name_of("/data/new/out") == "new/out"
  expect data.name_of("/data2/b") == "INPUT"
  expect data.name_of("/data2/more/c") == "MORE/c"
  expect data.name_of("/data2/d") == "/data2/d"
}

test "a folder that can't be read, or a loop of links, is only warned of" {
  io.make_folders("/data/lost+found")
  io.save("/data/a", "12345")
  file_details.make_symlink("/data/loop", "/data/loop")
  io.save("/data/lost+found/hidden", "")
  Fs.denied = ["/data/lost+found/hidden"]
  expect list("/data", "/data").files == [DataFile { name: "a", size: 5 }]
  expect Log.line.calls.size >= 2
}
