# Reads and writes CSV files.
import collections
import csv


def write(path, header, rows):
    with open(path, "w", newline="", encoding="utf-8") as file:
        csv.writer(file).writerows([header.split(","), *rows])


def read(path):
    with open(path, newline="", encoding="utf-8-sig") as file:
        return list(csv.DictReader(file))


def column(path, name):
    return collections.Counter(
        {(row["store"], row["style"], row["size"]): int(row[name]) for row in read(path)})
