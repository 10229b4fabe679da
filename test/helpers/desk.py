"""Writes the desk's four kinds of file in the working folder, and runs the built program, $PROGRAM, on them."""
import os
import shutil
import subprocess

DAY = "2027-01-07"


def csv_text(header, rows):
    return header + "\n" + "".join(",".join(map(str, row)) + "\n" for row in rows)


def write_files(texts):
    """Writes each text as it is, by its path. No earlier price file is left."""
    shutil.rmtree("prices", ignore_errors=True)
    os.mkdir("prices")
    for path, text in texts.items():
        with open(path, "w", encoding="utf-8", newline="") as file:
            file.write(text)


def write_rows(schedule, limits, pledge, prices):
    """Writes these rows below the usual headers. `prices` has each price file's rows, by its optional columns."""
    write_files({
        "schedule.csv": csv_text("asset_class,rating,min_bp,max_bp", schedule),
        "limits.csv": csv_text("issuer,limit", limits),
        "pledge.csv": csv_text("security,issuer,asset_class,rating,quantity", pledge),
        **{price_file(columns): csv_text(",".join(["security,price,haircut_bp", *columns]), rows)
           for columns, rows in prices.items()},
    })


def price_file(columns):
    """There's a price file for each set of optional columns."""
    return "prices/" + "-".join([DAY, *columns]) + ".csv"


def run(*options, folder=".", prices=None, program=None, timeout=None):
    """Values the pledge in this folder, by the files beside it. Returns the finished process."""
    return subprocess.run(
        [program or os.environ["PROGRAM"], "--date", DAY, "--prices", prices or f"{folder}/prices",
         "--schedule", f"{folder}/schedule.csv", "--limits", f"{folder}/limits.csv", f"{folder}/pledge.csv", *options],
        capture_output=True, encoding="utf-8", timeout=timeout)


def report(timeout=None):
    """Returns the report on the files that were written, which mustn't be refused."""
    done = run(timeout=timeout)
    assert done.returncode == 0, (done.returncode, done.stderr)
    return done.stdout
