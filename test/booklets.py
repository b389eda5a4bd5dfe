"""Has the built program make booklets, and reads them for the scripts beside this file."""
import os
import re
import subprocess
import xml.etree.ElementTree as tree


def run(*arguments):
    return subprocess.check_output([os.environ["PROGRAM"], *map(str, arguments)], text=True)


def page_sources(html):
    return re.findall(r'<section class="page">(.*?)</section>', html, re.S)


def pages(html):
    """Maps each page's number to its picture."""
    return dict(enumerate(map(tree.fromstring, page_sources(html)), 1))
