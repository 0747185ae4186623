"""Writes the files that the scripts give to the built program."""


def write(name, header, lines):
    with open(name, "w") as file:
        file.write(f"{header}\n")
        file.writelines(f"{line}\n" for line in lines)


def write_rows(lines):
    write("rows.csv", "row,start_lat,start_lon,end_lat,end_lon", lines)


def write_log(name, lines):
    write(name, "machine,step,time,lat,lon,working", lines)


def write_rain(lines):
    write("rain.csv", "start,end,mm", lines)
